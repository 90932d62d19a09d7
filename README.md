# remap
An interrupt remapping table for hypervisors. It turns the messages that devices write to a doorbell
address into vectors for the right guest processor.
