test "a machine's name reads back" (address: Address) {
  machine = Machine { company: "acme", address }
  expect Machine.parse("{machine}") == machine
}

test "a service's name reads back" (service: Service) {
  expect Service.parse("{service}") == service
}

expect Machine.parse("acme:::ffff:10.0.0.1") == Machine.parse("acme:10.0.0.1")
expect Machine.parse("acme:10.0.0.1") != Machine.parse("bolt:10.0.0.1")
expect Machine.parse(each("10.0.0.1", "acme:", "acme:10.0.0")) is none
expect Service.parse(each("tcp", "tcp/", "tcp/65536", "icmp/1")) is none
