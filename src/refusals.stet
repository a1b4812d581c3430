// Why a planner's command is refused, and what they're told.
import ./machines { Machine }

pub type Refusal =
  | unknown_command
  | bad_name
  | bad_service
  | bad_weekend
  | busy
  | not_a_machine
  | never_seen
  | ambiguous(List<Machine>)
  | waives_all
  | no_waiver
  | not_saved
  | maybe_saved

pub fn Refusal.message(self) -> Text {
  match self {
    :unknown_command => "unknown command"
    :bad_name => "a machine's name is like acme:10.0.0.1"
    :bad_service => "a service is like tcp/443"
    :bad_weekend => "a weekend is a Saturday like 2027-03-06, or none"
    :busy => "busy"
    :not_a_machine => "only the companies' own machines are in groups"
    :never_seen => "that machine isn't in the map"
    :ambiguous(machines) =>
      "that address could be {machines.map(each => "{each}").join(" or ")}, so give a full name"
    :waives_all => "a waiver must name a client, a service or a server"
    :no_waiver => "there's no such waiver"
    :not_saved => "that couldn't be saved, and nothing has changed"
    :maybe_saved => "that may or may not have been saved"
  }
}
