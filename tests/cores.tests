// Shares one table between cores, behind a lock, as a hypervisor would.
import cores
import remap { Message, Outcome, Table, Target }

const disk = Message { device: 0x0100, data: 1 }
const reprogrammed = Message { ..disk, data: 2 }
const first = Target { destination: 0, vector: 0x41 }
const second = Target { destination: 3, vector: 0x52 }

// Something that one core does to the disk or its entry.
type Action = receive | unmask | retarget | change_data | remove | unmask_device | unplug

locked type Machine { irqs: Table, history: List<Action> = [], delivered: List<Target> = [] }

port Host {
  act(action: Action)
}

Machine is Host {
  fn act(edit self, action: Action) { @apply(action) }
}

fn Machine.apply(edit self, action: Action) {
  @history.push(action)
  match action {
    :receive => _ = @irqs.receive(disk, target => @delivered.push(target))
    :unmask => @irqs.unmask(disk, target => @delivered.push(target)) catch _ {}
    :retarget => @irqs.retarget(disk, second) catch _ {}
    :change_data => @irqs.change_data(disk, reprogrammed.data) catch _ {}
    :remove => _ = @irqs.remove(disk)
    :unmask_device => @irqs.unmask_device(disk.device, target => @delivered.push(target))
    :unplug => _ = @irqs.unplug(disk.device)
  }
}

test "cores that race for a pending message deliver it once, unless its entry is removed first" {
  simulate(only: [], () => {
    var machine = Machine { irqs: Table.new([7; 16]) }
    machine.irqs.add(disk, first, is_masked: true) catch e { panic("{e}") }
    machine.apply(:receive)
    with Host = edit machine {
      _ = cores.map([Action.unmask, :unmask, :retarget, :remove], action => {
        Host.act(action)
        0
      })
    }

    Machine { irqs, history, delivered } = take machine
    expect irqs.close() == 0
    match history {
      [_, :remove, ..] | [_, :retarget, :remove, ..] => expect delivered == []
      [_, :retarget, ..] => expect delivered == [second]
      else => expect delivered == [first]
    }
  })
}

test "cores that clear both masks deliver a pending message once, unless it's unplugged first" {
  simulate(only: [], () => {
    var machine = Machine { irqs: Table.new([7; 16]) }
    machine.irqs.add(disk, first, is_masked: true) catch e { panic("{e}") }
    machine.irqs.mask_device(disk.device)
    machine.apply(:receive)
    with Host = edit machine {
      _ = cores.map([Action.unmask, :unmask_device, :unmask_device, :unplug], action => {
        Host.act(action)
        0
      })
    }

    Machine { irqs, history, delivered } = take machine
    expect irqs.close() == 0
    plugged_in = history[..history.find(:unplug) else panic("every action is in the history")]
    was_unmasked = plugged_in.has(:unmask) and plugged_in.has(:unmask_device)
    expect delivered == if was_unmasked { [first] } else { [] }
  })
}

test "a pending message is delivered once, whether its data is changed before or after that" {
  simulate(only: [], () => {
    var machine = Machine { irqs: Table.new([7; 16]) }
    machine.irqs.add(disk, first) catch e { panic("{e}") }
    machine.irqs.mask_device(disk.device)
    machine.apply(:receive)
    with Host = edit machine {
      _ = cores.map([Action.change_data, :change_data, :unmask_device, :unmask_device], action => {
        Host.act(action)
        0
      })
    }

    Machine { irqs, delivered, .. } = take machine
    expect irqs.lookup(disk) is none and irqs.lookup(reprogrammed)?.status == :unmasked
    expect irqs.close() == 0 and delivered == [first]
  })
}
