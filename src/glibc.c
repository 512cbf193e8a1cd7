// The C side of glibc.stet.
// cc: -D_DEFAULT_SOURCE
#include <arpa/inet.h>
#include <netinet/ether.h>
#include <string.h>
#include "stet.h"

// Returns the word as a C string, or NULL if a zero byte in it would hide the rest from glibc.
static const char *whole_string(Bytes word) {
  if (word.size == 0 || memchr(word.data, 0, word.size)) return NULL;
  char *string = stet_allocate(word.size + 1);
  return memcpy(string, word.data, word.size);
}

// inet_pton refuses trailing junk itself, unlike inet_aton.
static U32OrNone glibc_parse_ipv4(Bytes word) {
  const char *string = whole_string(word);
  struct in_addr address;
  if (!string || inet_pton(AF_INET, string, &address) != 1) return (U32OrNone){0};
  return (U32OrNone){.is_some = true, .value = ntohl(address.s_addr)};
}

// ether_aton_r stops after the sixth group, and ignores whatever follows it. This takes a string
// that it has accepted, which therefore has at least five colons.
static bool has_trailing_junk(const char *string) {
  const char *sixth_group = string;
  for (int skipped = 0; skipped < ETH_ALEN - 1; skipped++) sixth_group = strchr(sixth_group, ':') + 1;
  size_t digits = strspn(sixth_group, "0123456789abcdefABCDEF");
  return digits > 2 || sixth_group[digits] != '\0';
}

static IntOrNone glibc_parse_ether(Bytes word) {
  const char *string = whole_string(word);
  struct ether_addr address;
  if (!string || !ether_aton_r(string, &address) || has_trailing_junk(string)) return (IntOrNone){0};

  int64_t bits = 0;
  for (int at = 0; at < ETH_ALEN; at++) bits = bits << 8 | address.ether_addr_octet[at];
  return (IntOrNone){.is_some = true, .value = bits};
}
