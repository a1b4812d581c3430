{
  "companies": [
    {
      "name": "acme",
      "listen": "127.0.0.1:2055",
      "routers": ["127.0.0.1"],
      "networks": ["10.0.0.0/8"],
      "aliases": ["100.64.1.0/24"]
    },
    {
      "name": "bolt",
      "listen": "127.0.0.1:2056",
      "routers": ["127.0.0.1"],
      "networks": ["10.0.0.0/8"],
      "aliases": ["100.64.2.0/24"]
    }
  ],
  "gateway": {"listen": "127.0.0.1:2057", "routers": ["127.0.0.1"]},
  "shared": ["udp/53", "udp/123"],
  "wait_seconds": 1
}
