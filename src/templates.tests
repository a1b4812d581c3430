import ./samples { hex }

test "IPFIX templates, with an enterprise's element, a withdrawal and padding" {
  body = hex("0100 0002 0008 0004 8001 0008 00007279  0101 0000  0102 0001 0052 ffff  0000")
  expect read_set(body, :ipfix, is_options: false) == [
    (
      256,
      Template {
        fields: [
          Field { element: 8, length: 4 },
          Field { element: 1, enterprise: 29305, length: 8 },
        ],
      },
    ),
    (258, Template { fields: [Field { element: 82, length: 65_535 }] }),
  ]
}

test "NetFlow 9 has no enterprises" {
  expect read_set(hex("0100 0001 9c41 0004"), :netflow9, is_options: false)
    == [(256, Template { fields: [Field { element: 40001, length: 4 }] })]
}

test "each format counts an options template's fields in its own way" {
  (format, counts) = each((Format.netflow9, "0004 0004"), (Format.ipfix, "0002 0001"))
  fields: List<Field> = [Field { element: 1, length: 4 }, Field { element: 160, length: 8 }]
  expect read_set(hex("0100 {counts} 0001 0004 00a0 0008 0000"), format, is_options: true)
    == [(256, Template { fields, is_options: true })]
}

test "a template is malformed if it has a reserved id, too many fields, or records of no size" {
  body = hex(each("00ff 0001 0008 0004", "0100 0201", "0100 0001 0008 0000"))
  expect read_set(body, :ipfix, is_options: false) fails Malformed {}
}

test "a value of variable length has a short or a long prefix" {
  field = Field { element: 82, length: 65_535 }
  bytes = hex("02 6869 ff 0001 21")
  var input = cursor.new(bytes)
  expect field.read_value(edit input) == "hi"
  expect field.read_value(edit input) == "!"
}
