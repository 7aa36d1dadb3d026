// Chooses which of the helpers that a list dropped can stay after all.

import ./lineup { Lineup }
import ./planner { Planner }
import ./units { Id, Total }

// The helpers to end up with. The planner is the one that's left once the list has been followed.
pub fn choose_lineup(planner: Planner, victims: [Id], burdens: [Id]) -> Lineup {
  var lineup = planner.catalog.held, room = Total(planner.catalog.free())
  put_back(planner, victims, edit lineup, edit room)

  // These may only have been burdens for lack of a victim, so they're to be judged again.
  put_back(planner, burdens, edit lineup, edit room)
  lineup
}

// Puts back as many of these helpers as there's room for, starting with the one worth the most.
fn put_back(planner: Planner, dropped: [Id], edit lineup: Lineup, edit room: Total) {
  loop {
    fitting = lineup.missing(dropped).filter(id => planner.catalog.size_of([id]) <= room)
    best = fitting.max_by(id => planner.ledger.worth([id], lineup.plus([id]))) else return
    lineup = lineup.plus([best])
    room -= planner.catalog.size_of([best])
  }
}
