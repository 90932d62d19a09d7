// Rules about several calls, each stated on a function that makes them. This file is only here for
// its proofs, and the package's users can't import it.
import ./remap { Entry, Message, Table, Target }

// What a guest has been sent.
pub data Guest { interrupts: Int = 0, latest: Target? = none }

fn Guest.raise(edit self, target: Target) {
  @interrupts += 1
  @latest = target
}

fn Guest.add(edit self, later: Guest) {
  @interrupts += later.interrupts
  @latest = later.latest else @latest
}

// A guest masks an entry in order to move it, while its device goes on signaling. It's sent one
// interrupt if any was owed, at the new target, and unmasking again sends no more. It's sent none
// while the device is masked.
pub fn move_while_masked(
  edit irqs: Table,
  message: Message,
  signals: Size,
  moved_to: Target,
) -> Guest {
  spec entry = (old irqs).lookup(message)
  spec is_owed = signals > 0 or entry?.status == :pending
  spec is_device_masked = (old irqs).is_device_masked(message.device)

  claim fails == (entry is none)
  claim if succeeds {
    result
      == if is_owed and not is_device_masked {
        Guest { interrupts: 1, latest: moved_to }
      } else {
        Guest {}
      }
  }

  var guest = Guest {}
  irqs.mask(message)
  for sent in 0..signals {
    invariant guest == Guest {} and irqs.is_device_masked(message.device) == is_device_masked
    invariant irqs.lookup(message)?.status
      == if sent > 0 or entry?.status == :pending { :pending } else { :masked }

    guest.add(signal_once(edit irqs, message))
  }

  irqs.retarget(message, moved_to)
  guest.add(unmask_once(edit irqs, message))
  guest.add(unmask_once(edit irqs, message))
  guest
}

// A guest is sent a message just when it has an unmasked entry, and then at that entry's target.
pub fn signal_once(edit irqs: Table, message: Message) -> Guest {
  claim result
    == if (old irqs).lookup(message) is some(entry) and entry.status is :unmasked {
      Guest { interrupts: 1, latest: entry.target }
    } else {
      Guest {}
    }

  claim irqs.lookup(message) == (old irqs).lookup(message).map(entry => Entry {
    ..entry,
    status: if entry.status is :unmasked { :unmasked } else { :pending },
  })

  claim irqs.is_device_masked(message.device) == (old irqs).is_device_masked(message.device)
  claim irqs.has_own_mask(message) == (old irqs).has_own_mask(message)
  claim irqs.agrees_except(message, old irqs)

  var guest = Guest {}
  _ = irqs.receive(message, target => guest.raise(target))
  guest
}

// Unmasking sends one interrupt if the entry is pending and its device isn't masked, and otherwise
// none. This counts the calls of inject itself, where the claims on unmask count those of a helper.
pub fn unmask_once(edit irqs: Table, message: Message) -> Guest {
  // On unmask itself, this would also forbid a caller's inject to panic.
  claim never panics

  claim result
    == if (old irqs).lookup(message) is some(entry)
        and entry.status is :pending
        and not (old irqs).is_device_masked(message.device) {
          Guest { interrupts: 1, latest: entry.target }
        } else {
          Guest {}
        }

  claim irqs.lookup(message) == (old irqs).lookup(message).map(entry => Entry {
    ..entry,
    status: if irqs.is_device_masked(message.device) { entry.status } else { :unmasked },
  })

  claim irqs.is_device_masked(message.device) == (old irqs).is_device_masked(message.device)
  claim irqs.agrees_except(message, old irqs)

  var guest = Guest {}
  irqs.unmask(message, target => guest.raise(target)) catch _ {}
  guest
}

// No message can make receive panic, whatever state the table is in. Only inject can.
pub fn receive_without_panic(edit irqs: Table, message: Message) {
  claim never panics

  _ = irqs.receive(message, _ => {})
}

// The claims on unmask_device are about the calls of a helper. There are just as many of inject.
pub fn unmask_device_once(edit irqs: Table, device: u32) -> Guest {
  claim never panics

  claim result.interrupts == remap.deliver.calls.size

  var guest = Guest {}
  irqs.unmask_device(device, target => guest.raise(target))
  guest
}

// Nor can a device's number make list_device panic.
pub fn list_without_panic(irqs: Table, device: u32) {
  claim never panics

  irqs.list_device(device, _ => {})
}

// Any call that can change a table. One on a whole device ignores its message's data.
pub type Action =
  | add(Target, Bool)
  | remove
  | receive
  | mask
  | unmask
  | retarget(Target)
  | change_data(u32)
  | mask_device
  | unmask_device
  | unplug

pub data Call { message: Message, action: Action }

// Makes a call, whether or not it's refused, and returns what it delivered.
fn make(edit irqs: Table, call: Call) -> Guest {
  spec device = call.message.device

  claim irqs.agrees_except_device(device, old irqs)
  claim every message: Message {
    if not is_pending(old irqs, message)
        and call != Call { message, action: :receive }
        and not brings_pending(old irqs, call, message) {
      not is_pending(irqs, message)
    }
  }

  claim every message: Message {
    if is_pending(old irqs, message)
        and (old irqs).has_own_mask(message) == true
        and leaves_alone(call, message) {
      irqs.lookup(message) == (old irqs).lookup(message) and irqs.has_own_mask(message) == true
    }
  }

  claim if not is_pending(old irqs, call.message) and call.action is not :receive | :unmask_device {
    result.interrupts == 0
  }

  var guest = Guest {}
  match call.action {
    :add(target, is_masked) => irqs.add(call.message, target, is_masked) catch _ {}
    :remove => _ = irqs.remove(call.message)
    :receive => guest = signal_once(edit irqs, call.message)
    :mask => irqs.mask(call.message) catch _ {}
    :unmask => guest = unmask_once(edit irqs, call.message)
    :retarget(target) => irqs.retarget(call.message, target) catch _ {}
    :change_data(data) => irqs.change_data(call.message, data) catch _ {}
    :mask_device => irqs.mask_device(call.message.device)
    :unmask_device => irqs.unmask_device(call.message.device, target => guest.raise(target))
    :unplug => _ = irqs.unplug(call.message.device)
  }

  guest
}

spec fn is_pending(irqs: Table, message: Message) -> Bool {
  irqs.lookup(message)?.status == :pending
}

// Whether a call gives a message's data to another entry, which brings a pending message of its
// own.
spec fn brings_pending(irqs: Table, call: Call, message: Message) -> Bool {
  call.action == :change_data(message.data)
    and call.message.device == message.device
    and is_pending(irqs, call.message)
    and irqs.lookup(message) is none
}

// Whether a call is about another message, and doesn't unplug this one's device.
spec fn leaves_alone(call: Call, message: Message) -> Bool {
  call.message != message and not (call.action is :unplug and call.message.device == message.device)
}

// Once a message's entry is removed, nothing is delivered for it until its device signals again,
// even if it's added back, and whatever else happens to the table. This returns whether anything
// was, or is still owed. It stops if another entry that's pending takes the message's data, since
// what's owed then is that entry's.
pub fn remove_then_call(edit irqs: Table, message: Message, calls: [Call]) -> Bool {
  require not calls.has(Call { message, action: :receive })

  claim not result

  _ = irqs.remove(message)
  for call in calls {
    invariant irqs.lookup(message)?.status != :pending

    if call.action == :change_data(message.data)
        and call.message.device == message.device
        and irqs.lookup(call.message)?.status == :pending
        and irqs.lookup(message) is none {
      return false
    }

    guest = make(edit irqs, call)
    if call.action is :unmask_device { continue }  // It only delivers for entries that are pending.
    if call.message == message and guest.interrupts > 0 { return true }
  }

  irqs.lookup(message)?.status == :pending
}

// Once a device is unplugged, it's owed nothing until it signals again, even if its entries are
// added back. So unmasking it, or any of them, delivers nothing.
pub fn unplug_then_call(edit irqs: Table, device: u32, calls: [Call]) {
  require not calls.any(call => call.message.device == device and call.action is :receive)

  claim every data: u32 { not is_pending(irqs, Message { device, data }) }
  claim irqs.released(device, irqs.order(device)) == []

  _ = irqs.unplug(device)
  for call in calls {
    invariant every data: u32 { not is_pending(irqs, Message { device, data }) }

    _ = make(edit irqs, call)
  }

  proof remap.nothing_is_released(irqs, device)
}

// A message that's held is delivered once when its entry is unmasked, at that entry's target,
// however many other entries have come, gone or changed since. If its device is masked, it stays
// pending instead.
pub fn hold_during_calls(
  edit irqs: Table,
  message: Message,
  target: Target,
  calls: [Call],
) -> Guest {
  require irqs.lookup(message) is none
  require calls.all(call => call.message != message)
  require not calls.any(call => call.message.device == message.device and call.action is :unplug)

  claim succeeds
    and result
      == if irqs.is_device_masked(message.device) {
        Guest {}
      } else {
        Guest { interrupts: 1, latest: target }
      }

  claim irqs.lookup(message)?.status
    == if irqs.is_device_masked(message.device) { :pending } else { :unmasked }

  irqs.add(message, target, is_masked: true)
  var guest = signal_once(edit irqs, message)
  for call in calls {
    invariant irqs.lookup(message) == Entry { target, status: :pending }
    invariant irqs.has_own_mask(message) == true

    _ = make(edit irqs, call)
  }

  guest.add(unmask_once(edit irqs, message))
  guest
}

// A message that only its device's mask holds is still owed, once and at its entry's target,
// whatever has been done to other devices since. So unmasking the device delivers just that.
pub fn hold_by_device_during_calls(
  edit irqs: Table,
  message: Message,
  target: Target,
  calls: [Call],
) {
  spec device = message.device

  require calls.all(call => call.message.device != message.device)

  claim succeeds and irqs.released(device, irqs.order(device)) == [target]

  _ = irqs.unplug(message.device)
  irqs.mask_device(message.device)
  irqs.add(message, target)
  _ = signal_once(edit irqs, message)
  for call in calls {
    invariant irqs.lookup(message) == Entry { target, status: :pending }
    invariant irqs.has_own_mask(message) == false and irqs.order(device) == [message.data]

    _ = make(edit irqs, call)
  }
}

// Tries each of some data on an entry in turn, whether or not it's refused, and returns the entry's
// message after that. It's the same entry, in the same place, and unmasking its device would
// deliver just what it would have before, in the same order.
pub fn change_repeatedly(edit irqs: Table, message: Message, changes: [u32]) -> Message {
  spec device = message.device
  spec order = (old irqs).order(device)

  require irqs.lookup(message) is not none

  claim result.device == device and irqs.lookup(result) == (old irqs).lookup(message)
  claim irqs.has_own_mask(result) == (old irqs).has_own_mask(message)
  claim irqs.is_device_masked(device) == (old irqs).is_device_masked(device)
  claim is_same_place(irqs.order(device), result.data, order, message.data)
  claim irqs.released(device, irqs.order(device)) == (old irqs).released(device, order)

  var now = message
  proof remap.order_is_complete(irqs, device)
  for data in changes {
    invariant is_same_place(irqs.order(device), now.data, order, message.data)
    invariant irqs.released(device, irqs.order(device)) == (old irqs).released(device, order)

    spec earlier = irqs
    proof remap.order_is_complete(irqs, device)
    irqs.change_data(now, data) catch _ { continue }
    proof remap.releasing_the_same(earlier, irqs, device, order.size)
    now.data = data
  }

  now
}

// Whether an order has some data where an earlier one had other data, and is otherwise the same.
spec fn is_same_place(order: [u32], data: u32, earlier: [u32], earlier_data: u32) -> Bool {
  order.size == earlier.size and every at in 0..order.size {
    order[at] == if earlier[at] == earlier_data { data } else { earlier[at] }
  }
}

// A guest reprograms an entry that holds a message, any number of times, and unmasks it. It's sent
// one interrupt, and unmasking again sends no more. While the device is masked it's sent none, and
// the message is still held.
pub fn reprogram_while_pending(edit irqs: Table, edit message: Message, changes: [u32]) -> Guest {
  spec is_device_masked = (old irqs).is_device_masked((old message).device)
  spec target = (old irqs).lookup(old message)?.target

  require irqs.lookup(message)?.status == :pending

  claim result == if is_device_masked { Guest {} } else { Guest { interrupts: 1, latest: target } }
  claim is_pending(irqs, message) == is_device_masked

  message = change_repeatedly(edit irqs, message, changes)
  var guest = unmask_once(edit irqs, message)
  guest.add(unmask_once(edit irqs, message))
  guest
}
