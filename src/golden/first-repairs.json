{"versions":[{"name":"Bed","saved":"2026-11-02","settings":"3cf15a404efab2dd698886b85c1bcc72b37f3ca2f88b6ce62605b8e4e5ee0148","slots":[{"address":{"bits":3232235796},"original":{"bits":3232235796}},{"address":{"bits":3232235797},"original":{"bits":3232235797}}],"as_of":"2026-11-09"},{"name":"Bed","saved":"2026-11-02","settings":"3cf15a404efab2dd698886b85c1bcc72b37f3ca2f88b6ce62605b8e4e5ee0148","slots":[{"address":{"bits":3232235797},"original":{"bits":3232235796}},{"address":{"bits":3232235796},"original":{"bits":3232235797}}],"as_of":"2026-11-09"}]}