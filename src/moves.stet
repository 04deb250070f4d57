// Names each thing that can happen to a network once it's built, so that a claim can be about any.
import ./network { Network, Side }

pub type Move =
  | tick(node: Size)
  | send(link: Size, side: Side, arrivals: List<Int>)
  | deliver(link: Size, side: Side, position: Size)
  | crash(node: Size)
  | restart(node: Size)
  | set_cut(link: Size, is_cut: Bool)

pub fn after(take network: Network, move: Move) -> Network {
  match move {
    :tick(node) => network.tick(node)
    :send(link, side, arrivals) => network.send(link, side, arrivals)
    :deliver(link, side, position) => network.deliver(link, side, position)
    :crash(node) => network.crash(node)
    :restart(node) => network.restart(node)
    :set_cut(link, is_cut) => network.set_cut(link, is_cut)
  }

  network
}
