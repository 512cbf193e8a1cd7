{"versions":[{"name":"Bedtime","saved":"2026-11-02","settings":"9c18e9f8ad5944ffc6855b7db03d7a8ce7ecb2df8f4fa0d5a3bbf07d6d1a66ef","slots":[{"address":{"bits":3232235796},"original":{"bits":3232235796},"is_written":false},{"address":{"bits":3232235797},"original":{"bits":3232235797},"is_written":false}],"as_of":"2026-11-03"},{"name":"Bedtime","saved":"2026-11-02","settings":"9c18e9f8ad5944ffc6855b7db03d7a8ce7ecb2df8f4fa0d5a3bbf07d6d1a66ef","slots":[{"address":{"bits":3232235797},"is_written":false},{"address":{"bits":3232235796},"is_written":false}],"as_of":"2026-11-09"},{"name":"Bedtime","saved":"2026-11-02","settings":"9c18e9f8ad5944ffc6855b7db03d7a8ce7ecb2df8f4fa0d5a3bbf07d6d1a66ef","slots":[{"address":{"bits":3232235797},"original":{"bits":3232235796},"is_written":true},{"address":{"bits":3232235796},"original":{"bits":3232235797},"is_written":true}],"as_of":"2026-11-09"},{"name":"Bedtime","saved":"2026-11-02","settings":"9c18e9f8ad5944ffc6855b7db03d7a8ce7ecb2df8f4fa0d5a3bbf07d6d1a66ef","slots":[{"address":{"bits":3232235797},"is_written":true,"answer":{"bulb":{"bits":229195913363459},"turn":1}},{"address":{"bits":3232235796},"is_written":true,"answer":{"bulb":{"bits":229195913363458},"turn":1}}],"as_of":"2026-11-09"},{"name":"Bedtime","saved":"2026-11-02","settings":"9c18e9f8ad5944ffc6855b7db03d7a8ce7ecb2df8f4fa0d5a3bbf07d6d1a66ef","slots":[{"address":{"bits":3232235798},"is_written":true,"answer":{"bulb":{"bits":229195913363459},"turn":1}},{"address":{"bits":3232235796},"is_written":true,"answer":{"bulb":{"bits":229195913363458},"turn":1}}],"as_of":"2026-11-09"}],"last_runs":{"/here/scenes.ini":"2026-11-09","/here/fixed/scenes.ini":"2026-11-09","/here/settled/scenes.ini":"2026-11-09"},"last_scenes":{"/here/scenes.ini":[0],"/here/fixed/scenes.ini":[3],"/here/settled/scenes.ini":[3]},"replacements":[]}