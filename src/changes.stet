// Makes the planners' changes to the plan. Each returns its reply's lines.
import ./config { Config }
import ./dates { Weekend }
import ./directory
import ./groups { Link }
import ./links
import ./machines { Machine }
import ./refusals { Refusal }
import ./state { State }
import ./waivers { Pattern, Waiver }

pub type Change = waive(Pattern) | unwaive(Pattern) | move(Machine, Weekend)

pub fn apply(edit state: State, config: Config, planner: Str, change: Change) -> List<Text>
    fails Refusal {
  // Only the plan changes, and only a move changes a date. A refusal changes nothing.
  claim identical(state, State { ..old state, waivers: state.waivers, dates: state.dates })
  claim if change is :move(_, _) {
    identical(state.waivers, (old state).waivers)
  } else {
    identical(state.dates, (old state).dates)
  }

  claim if fails { identical(state, old state) }

  match change {
    :waive(pattern) => {
      if pattern.client is some(client) { directory.check_seen(state, client) }
      if pattern.server is some(server) { directory.check_seen(state, server) }
      state.waivers.add(Waiver { pattern, planner })
      []
    }
    :unwaive(pattern) => if state.waivers.remove(pattern) { [] } else { fail :no_waiver }
    :move(member, weekend) => move(edit state, config, member, weekend)
  }
}

// The group is found in the same change that dates it, so no waiver or traffic can come between.
fn move(edit state: State, config: Config, member: Machine, weekend: Weekend) -> List<Text> {
  claim if succeeds { state.dates.of(member) == weekend }

  // A move never parts two machines that are tied. Either both go to its weekend, or both stay.
  claim every link: Link {
    if links.is_saved(old state, link)
        and groups.effect_of(config.companies, config.shared, link) is :ties {
      (every end in [link.client, link.server] { state.dates.of(end) == weekend })
        or every end in [link.client, link.server] {
          state.dates.of(end) == (old state).dates.of(end)
        }
    }
  }

  directory.check_seen(state, member)
  group = links.group_of(config, links.links_to_group(state, config.companies), member)
  lines = group.members.map(machine => "{machine} was={state.dates.of(machine)}")
  state.dates.put(group.members, weekend)
  lines
}
