fn page(supplier: Str, next: Str) -> Text {
  json.object()
    .put("supplier", supplier)
    .put("incidents", List<Incident>())
    .put("maintenance", List<Maintenance>())
    .put("next", next)
    .finish()
}

test "a history whose pages name different suppliers is refused" {
  second = each("Acme", "Zenith")
  status = StatusApi { server: pages.Server(url_setting, "https://status.example") }
  with Http = web.FakeHttp {
    replies: [web.reply(200, page("Acme", "2")), web.reply(200, page(second, ""))],
  } {
    if second == "Acme" {
      expect status.listing().supplier == "Acme"
    } else {
      expect status.listing() fails error.Error { .. }
    }
  }
}
