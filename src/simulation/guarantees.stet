// What's proved of every flight, in a user's terms. Each follows from the claims on Simulation.
part of simulation

// One faulty computer never gets a wrong result accepted, at any tick of any flight.
pub proof fn one_fault_does_no_harm(flight: Simulation, faulty: Id) {
  require flight.craft.is_only_hit_in(faulty)
  claim flight.station.has_right_results(flight.scenario.config.page_count)

  // Each result needed a second vote, and all that the other three sent was right.
  flight.station.outvotes(faulty, flight.scenario.config.page_count)
}

// No vote from before a restart can count once its computer has rejoined.
pub proof fn old_votes_are_gone(flight: Simulation, id: Id, number: Int) {
  require flight.craft.computers[id].phase is :working
  claim if flight.station.vote_of(id, number) is some(value) {
    any message in flight.station.heard {
      message.from == id
        and message.vote_on(number) == value
        and message.restarts >= flight.craft.computers[id].recoveries()
    }
  }
}

// No two of a flight's uploads are closer than its options allow.
pub proof fn uploads_are_spaced(flight: Simulation, earlier: Int, later: Int) {
  require 0 <= earlier < later < flight.craft.pages_uploaded()
  claim flight.station.upload_ticks()[later] - flight.station.upload_ticks()[earlier]
    >= flight.scenario.upload_every
}

// An extra restart was asked for, isn't early, and hasn't happened before.
pub proof fn extras_happen_once(flight: Simulation, place: Int) {
  require 0 <= place < flight.craft.starts.size

  spec start = flight.craft.starts[place]
  claim if start.restart is :extra(extra) {
    flight.scenario.config.extra_restarts.has(extra)
      and start.computer == extra.computer
      and start.tick >= extra.tick
      and every earlier in 0..place { flight.craft.starts[earlier].restart != start.restart }
  } by {
    prove every earlier in 0..place { flight.craft.starts[earlier].restart != start.restart } by {
      if flight.craft.plan.extra_at(earlier) is not none {
        flight.craft.plan.never_repeats(earlier, place)
      }
    }
  }
}

// Whatever extra restarts come between them, the others go round from A, and none is early.
pub proof fn turns_go_round(flight: Simulation, place: Int) {
  require 0 <= place < flight.craft.starts.size

  spec start = flight.craft.starts[place]
  spec earlier_turns = flight.craft.starts[..place].count(each => each.restart is :turn(_))
  claim if start.restart is :turn(_) {
    start.computer == earlier_turns % crew.size
      and start.tick >= (earlier_turns + 1) * flight.scenario.config.restart_every
  }

  prove every count in 0..=place {
    flight.craft.starts[..count].count(each => each.restart is :turn(_))
      == count - flight.craft.plan.extras_before(count)
  }
}
