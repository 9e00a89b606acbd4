// Shares out one round's seats among groups of people with the same needs, so that as few needs as
// possible go unmet. Participants always come before spare cards.
import graph
import ./consultation { Consultation, Needs }

// Seats that offer the same things: one table's, or those of several that are alike.
pub data Zone { seats: Int, is_accessible: Bool, languages: List<Text> = [] }

pub fn Zone.has_access_for(self, needs: Needs) -> Bool { @is_accessible or not needs.access }

pub fn Zone.has_language_for(self, needs: Needs) -> Bool {
  language = needs.language else return true
  @languages.has(language)
}

// Whether someone could move here from `other` without losing anything that they need.
pub fn Zone.serves_as_well_as(self, other: Zone, needs: Needs) -> Bool {
  (@has_access_for(needs) or not other.has_access_for(needs))
    and (@has_language_for(needs) or not other.has_language_for(needs))
}

fn Zone.unmet_count(self, needs: Needs) -> u32 {
  (if @has_access_for(needs) { 0 } else { 1 }) + (if @has_language_for(needs) { 0 } else { 1 })
}

pub data Group { needs: Needs, is_spare: Bool, count: Int }

pub fn groups_of(event: Consultation) -> List<Group> {
  var counts = Map<(Needs, Bool), Int>()
  for participant in event.participants { counts.increment((participant.needs, false)) }
  for order in event.spare_orders { counts.get_or_insert((order.needs, true), 0) += order.count }
  counts.map((key, count) => Group { needs: key.0, is_spare: key.1, count })
}

// This many of a group sit in a zone, and each goes without `unmet` of their needs.
pub data Share { group: Size, zone: Size, count: Int, unmet: u32 }

pub data Allotment {
  shares: List<Share>,
  unmet: Int,       // How many of the participants' needs aren't met.
  spare_loss: Int,  // The worth of the spare cards that have no seat.
}

// Any rearrangement frees one seat at a time, so a cost above any one card's worth is enough to put
// participants first.
const unmet_need_cost: u32 = 3

pub fn spare_worth(needs: Needs) -> u32 {
  if needs == Needs {} { 1 } else { 2 }
}

// Returns none if there aren't enough seats for the participants.
pub fn allot(groups: [Group], zones: [Zone]) -> Allotment? {
  source = groups.size + zones.size
  sink = source + 1
  var pipes = List<Pipe>(), shares = List<Share>()

  // These pipes come first, so that each has the same index as its share.
  for g, group in groups {
    for z, zone in zones {
      unmet = zone.unmet_count(group.needs)
      if group.is_spare and unmet > 0 { continue }
      shares.push(Share { group: g, zone: z, count: 0, unmet })
      pipes.push(Pipe {
        from: g,
        to: groups.size + z,
        room: group.count,
        cost: unmet * unmet_need_cost,
      })
    }
  }

  for z, zone in zones {
    pipes.push(Pipe { from: groups.size + z, to: sink, room: zone.seats })
  }

  for g, group in groups {
    pipes.push(Pipe { from: source, to: g, room: group.count })
    if group.is_spare {
      pipes.push(Pipe { from: g, to: sink, room: group.count, cost: spare_worth(group.needs) })
    }
  }

  flows = cheapest_flows(pipes, source, sink)
  var unseated = groups.map(group => group.count)
  for at, edit share in shares {
    share.count = flows[at]
    unseated[share.group] -= share.count
  }

  var spare_loss = 0
  for g, group in groups {
    if unseated[g] > 0 and not group.is_spare { return none }
    spare_loss += unseated[g] * spare_worth(group.needs)
  }

  shares.retain(share => share.count > 0)
  Allotment { unmet: shares.sum(share => share.count * share.unmet), spare_loss, shares }
}

data Pipe { from: Int, to: Int, room: Int, cost: u32 = 0 }

// Returns how much each pipe carries in the cheapest of the largest flows. The sink is the last
// node.
fn cheapest_flows(pipes: [Pipe], source: Size, sink: Size) -> List<u32> {
  network = graph.Network.from_edges(sink + 1, pipes.map(pipe => (pipe.from, pipe.to)))
    else panic("every pipe joins two nodes")

  // Only a total of several tables or orders can exceed a u32, and no plan could fill that many.
  capacities = pipes.map(pipe => u32(min(pipe.room, 0xffff_ffff)))
  costs = pipes.map(pipe => pipe.cost)
  network.min_cost_flow(source, sink, capacities, costs, Int.max_value()).edge_flows
}
