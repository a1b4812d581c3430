// Reads IPFIX, and NetFlow 9, which differs from it only in its header and its templates.
must only panic explicitly

import cursor { Cursor }
import ./elements { Values }
import ./records { ExportTime, Malformed, Record }
import ./templates { Format, Template }

const max_templates = 256

// What an exporter has said that its later records depend on.
pub data Context { templates: Map<u16, Template> = Map(), booted: Moment? = none }

// `input` is just past the version number.
pub fn read_netflow9(edit input: Cursor, arrived: Moment, edit context: Context) -> List<Record> {
  _count = input.be16()  // Routers disagree about what it counts.
  uptime = input.be32()
  time = ExportTime(Moment.from_seconds(input.be32()), arrived)
  _sequence_and_domain = input.bytes(8)
  read_sets(edit input, :netflow9, time, uptime, edit context)
}

pub fn read_ipfix(edit input: Cursor, arrived: Moment, edit context: Context) -> List<Record> {
  length = Int(input.be16())
  if length - 4 != input.remaining() { fail Malformed {} }
  time = ExportTime(Moment.from_seconds(input.be32()), arrived)
  _sequence_and_domain = input.bytes(8)
  read_sets(edit input, :ipfix, time, none, edit context)
}

fn read_sets(
  edit input: Cursor,
  format: Format,
  time: ExportTime,
  uptime: u32?,
  edit context: Context,
) -> List<Record> {
  var found = List<Record>()

  // Some routers fill up a datagram with zeros.
  while not input.rest.all(byte => byte == 0) {
    id = input.be16()
    length = Int(input.be16())
    if length < 4 { fail Malformed {} }
    body = input.bytes(length - 4)
    match (format, id) {
      (:netflow9, 0) | (:ipfix, 2) =>
        context.learn(templates.read_set(body, format, is_options: false))
      (:netflow9, 1) | (:ipfix, 3) =>
        context.learn(templates.read_set(body, format, is_options: true))
      else => if context.templates.get(id) is some(template) {
        read_data(body, template, time, uptime, edit context.booted, edit found)
      } else {
        found.push(:no_template)
      }
    }
  }

  found
}

fn Context.learn(edit self, take announced: List<(u16, Template)>) {
  for (id, template) in take announced {
    // Templates are never withdrawn, but routers repeat those that they still use.
    if @templates.size >= max_templates and not @templates.has(id) { @templates.clear() }
    @templates[id] = template
  }
}

fn read_data(
  body: [u8],
  template: Template,
  time: ExportTime,
  stated_uptime: u32?,
  edit booted: Moment?,
  edit found: List<Record>,
) {
  var input = cursor.new(body)
  min_size = template.min_record_size()
  while input.remaining() >= min_size {
    var values = Values.new()
    for field in template.fields { values.set(field, field.read_value(edit input)) }
    booted = values.booted else booted
    if template.is_options { continue }

    // IPFIX's header has no uptime, so a router that times flows by it says when it booted.
    uptime = stated_uptime else booted.map(boot => u32.wrap((time.stated - boot).ms()))
    found.append(values.records(time, uptime))
  }
}
