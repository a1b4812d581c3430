// Places a gateway's flows whose addresses could be either company's, by the gateway's sessions.
import ./companies { Companies }
import ./conversation { Sighting }
import ./state { Delivery, State }

// Adds the gateway's flows that its sessions place to the sightings, and gives up on the others.
pub fn with_flows_placed(
  edit state: State,
  companies: Companies,
  take delivery: Delivery,
) -> Delivery {
  claim every seen in result.sightings {
    (old delivery).sightings.has(seen)
      or any place_by_session(_, _, _) returned some(placed) { placed == seen }
  }

  for choices in replace(edit delivery.unplaced, []) {
    // Each sighting so far was already placed, or has been placed by a session.
    invariant every seen in delivery.sightings {
      (old delivery).sightings.has(seen)
        or any place_by_session(_, _, _) returned some(placed) { placed == seen }
    }

    placed = place_by_session(state, companies, choices)
    state.count_for_router(delivery.router, if placed is none { :unplaced } else { :flows })
    delivery.sightings.push(placed else continue)
  }

  delivery
}

fn place_by_session(state: State, companies: Companies, choices: [Sighting]) -> Sighting? {
  // **Two companies.** It's one company's only if the gateway has a session for that and no other.
  claim if result is some(seen) {
    choices.has(seen) and every each in choices {
      state.translations.has_gateway_session(companies.statics, each.key, each.span)
        == (each == seen)
    }
  }

  shown = choices.filter(
    each => state.translations.has_gateway_session(companies.statics, each.key, each.span)
  )
  if shown.size == 1 { shown[0] } else { none }
}
