{
  "owner": "main-office",
  "witnesses": [
    {"url": "http://127.0.0.1:8701/ip"},
    {"url": "http://127.0.0.1:8702/ip"},
    {"url": "http://127.0.0.1:8703/ip"}
  ],
  "providers": [
    {
      "name": "acme",
      "url": "http://127.0.0.1:8704",
      "token": "placeholder",
      "limit": {"requests": 1200, "per": 300},
      "zones": [{"id": "example", "ipv4": ["vpn.example.com", "www.example.com"]}]
    }
  ],
  "timing": {"ask_every": 1, "poll_every": 1, "resend_after": 2}
}
