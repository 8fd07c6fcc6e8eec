// Small networks that several worked examples share. The paper's are in paper.tests.
import hyperpath { Network, once_every }

pub fn red() -> Network {
  var network = Network.new()
  network.add_line("Red", ["A", "B", "C"], [5m, 5m], once_every(10m))
  network
}

pub fn ring() -> Network {
  var network = Network.new()
  network.add_line("Ring", ["A", "B", "C", "A"], [4m, 4m, 4m], once_every(10m))
  network
}
