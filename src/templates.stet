// The templates of NetFlow 9 (RFC 3954) and IPFIX (RFC 7011), which give their records' layouts.
must only panic explicitly

import cursor { Cursor }
import ./records { Malformed }

pub type Format = netflow9 | ipfix

pub const first_id = 256
const variable_length = 65_535
const max_fields = 512

// `enterprise` is 0 for a standard element.
pub data Field { element: u16, enterprise: u32 = 0, length: u16 }

// An options record is about the exporter, and not about traffic.
pub data Template { fields: List<Field>, is_options: Bool = false } where fields.size <= max_fields

// Reads the body of a set of templates, and returns each with its id.
pub fn read_set(body: [u8], format: Format, is_options: Bool) -> List<(u16, Template)> {
  var input = cursor.new(body), found = List<(u16, Template)>()
  while not is_padding(input.rest) {
    id = input.be16()
    count = read_field_count(edit input, format, is_options)
    if count == 0 { continue }  // It's a withdrawal, which isn't to be obeyed over UDP.
    if id < first_id or count > max_fields { fail Malformed {} }

    var fields = List<Field>()
    for _ in 0..count {
      field = read_field(edit input, format)
      if field.length > 0 { fields.push(field) }
    }

    if fields.is_empty() { fail Malformed {} }
    found.push((id, Template { fields, is_options }))
  }

  found
}

fn is_padding(rest: [u8]) -> Bool { rest.size < 4 or rest.all(byte => byte == 0) }

fn read_field_count(edit input: Cursor, format: Format, is_options: Bool) -> Int {
  first = Int(input.be16())
  if not is_options or (format is :ipfix and first == 0) { return first }

  // IPFIX says next how many of the fields are scopes. NetFlow gives both parts' sizes in bytes.
  second = Int(input.be16())
  match format {
    :ipfix => first
    :netflow9 => (first + second) / 4
  }
}

fn read_field(edit input: Cursor, format: Format) -> Field {
  element = input.be16()
  length = input.be16()
  if format is :netflow9 or element < 0x8000 { return Field { element, length } }
  Field { element: element - 0x8000, enterprise: input.be32(), length }
}

// Anything shorter at the end of a data set is padding.
pub fn Template.min_record_size(self) -> Int {
  @fields.sum(field => if field.length == variable_length { 1 } else { Int(field.length) })
}

pub fn Field.read_value(self, edit input: Cursor) -> [u8] {
  if @length != variable_length { return input.bytes(@length) }
  short_length = input.u8()
  length = if short_length < 255 { Int(short_length) } else { Int(input.be16()) }
  input.bytes(length)
}
