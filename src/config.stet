// The operator's config file. All of it is checked before the worker calls anyone.
import json { Json }
import rate_limit { WindowLimit }
import settings
import system { Setting }
import time
import url
import ./address { Family }
import ./name { HostName, Target }
import ./standing { GraceRounds }

pub data Config {
  mark: Text,
  grace_rounds: GraceRounds,
  timing: Timing,
  witnesses: List<Witness>,
  providers: List<Provider>,
}

pub data Timing {
  ask_every: Interval = 1m,
  poll_every: Interval = 10s,
  resend_after: Interval = 2m,
  recheck_every: Interval = 15m,
  repeat_after: Interval = 1h,
}

// With a `field`, the witness answers with a JSON object that has the address there.
pub data Witness { label: Text, family: Family, url: Url, field: Text? }

pub data Provider {
  name: Text,
  url: Url,
  token: settings.Secret,
  limit: WindowLimit,
  edits_may_wait: Bool,
  resolver: Url?,
  targets: List<Target>,
  // The targets that aren't current until the resolver gives their address.
  needs_lookup: Set<Target>,
  api: Api = :cloudflare,
}

// A dyndns2 provider always has a resolver, and its token is the password.
pub type Api = cloudflare | dyndns2(username: Text)

// These bounds are those of the rate limiter.
pub type Interval = time.Seconds
  where 0s < it <= 8784h, "must be above 0 and at most a year, in seconds"

type Requests = Int where 1 <= it <= 0x7fff_ffff

type Word = Text where not it.is_blank(), "can't be blank"

// It's part of a file's name, which has room for 255 bytes, and where each byte may take three.
type ProviderName = Word where it.size <= 64, "a provider's name can be at most 64 bytes of UTF-8"

data File {
  owner: Word,
  grace_rounds: GraceRounds = 0,
  timing: Timing = Timing {},
  witnesses: List<WitnessEntry>,
  providers: List<ProviderEntry>,
}

data WitnessEntry { url: Setting, family: Family = :ipv4, field: Text? = none }

data ProviderEntry {
  name: ProviderName,
  api: ApiName = :cloudflare,
  url: Setting,
  token: Setting,
  limit: LimitEntry,
  resolver: Setting?? = none,  // the only key that may be null
  // Just for Cloudflare's API.
  edits_may_wait: Bool? = none,
  zones: List<ZoneEntry>? = none,
  // Just for dyndns2.
  username: Word? = none,
  names: List<Text>? = none,
}

ProviderEntry is Json { null_is_none = false }

type ApiName = cloudflare | dyndns2

data LimitEntry { requests: Requests, per: Interval }
data ZoneEntry { id: Word, ipv4: List<Text> = [], ipv6: List<Text> = [], use_resolver: Bool = true }

File is Json

// Call this inside `settings.load`.
pub fn read_file(path: Path) -> Config {
  file = settings.read_json<File>(path)
  config = Config {
    mark: "address-publisher:{file.owner}",
    grace_rounds: file.grace_rounds,
    timing: file.timing,
    witnesses: file.witnesses.map(entry => entry.checked()),
    providers: file.providers.map(entry => entry.checked()),
  }

  config.check()
  config
}

fn Config.check(self) {
  // One service under two spellings could outvote the others.
  refuse_repeats("witness", @witnesses.map(witness => "{witness.label} {witness.family.name}"))
  refuse_repeats("provider", @providers.map(provider => provider.name))
  if @providers.is_empty() { fail invalid("there are no providers") }

  for provider in @providers {
    if provider.targets.is_empty() { fail invalid("provider {provider.name} has no names") }
    if provider.api is :cloudflare and provider.limit.n == 1 and not provider.edits_may_wait {
      fail invalid(
        "provider {provider.name} needs a limit of 2 requests or more, so that an edit can follow its listing at once. Or set edits_may_wait, and a record that's taken over during the wait may be overwritten"
      )
    }

    refuse_repeats("name", provider.targets.map(target => "{target}"))
    for target in provider.targets {
      if not @witnesses.any(witness => witness.family == target.family) {
        fail invalid("{target.host} needs a witness for {target.family.name}")
      }
    }
  }

  @refuse_shared_accounts()
  @refuse_shared_records()
}

// Each entry keeps its own count and pauses, so two for one account would break its limit.
fn Config.refuse_shared_accounts(self) {
  var names = Map<(Text, Text), Text>()
  for provider in @providers {
    account = (
      provider.normalized_url(),
      match provider.api {
        :cloudflare => "token {provider.token.expose()}"
        :dyndns2(username) => "username {username}"
      },
    )

    if names.get(account) is some(earlier) {
      fail invalid(match provider.api {
        :cloudflare => "providers {earlier} and {provider.name} have the same URL and token, so they are one account that is listed twice. Merge them, and set use_resolver to false in the zone entries whose names DNS never shows"
        :dyndns2(_) => "providers {earlier} and {provider.name} have the same URL and username, so they are one account that is listed twice. Merge their names"
      })
    }

    names[account] = provider.name
  }
}

// The same text for every spelling of one URL. It's only for comparing.
fn Provider.normalized_url(self) -> Text {
  (service, parts) = locate(@url, "provider {@name}")
  scheme = parts.normalized_scheme() else panic("a checked URL has a scheme")
  port = parts.port else if scheme == "https" { 443 } else { 80 }
  path = parts.path.trim_suffix("/")
  "{scheme} {service} {port} {path.percent_decode() else path} {parts.query else ""}"
}

// Two entries for one API would each send every edit to a name that they shared.
fn Config.refuse_shared_records(self) {
  var seen = Set<(Text, Text, Target)>()
  for provider in @providers {
    (service, parts) = locate(provider.url, "provider {provider.name}")
    for target in provider.targets {
      if not seen.add((service, parts.path.trim_suffix("/"), target)) {
        fail invalid("name {target.host} is listed twice for the URL of provider {provider.name}")
      }
    }
  }
}

fn WitnessEntry.checked(self) -> Witness {
  location = checked_url(@url, "a witness")
  (label, _) = locate(location, "a witness")
  Witness { label, family: @family, url: location, field: @field }
}

// Returns the URL's host and any unusual port, in one spelling, and its parts as they're written.
fn locate(location: Url, whose: LogLine) -> (Text, url.Parts) {
  parts = url.parse(location) else fail invalid("{whose}'s URL is malformed")
  spelled = parts.normalized_host() else fail invalid("{whose}'s URL has no host")
  var service: Text = match address.parse(spelled) {
    some(literal) if literal is :v6(_, _) => "[{literal}]"
    some(literal) => "{literal}"
    none => spelled
  }

  if parts.port is some(number) and number is not 80 | 443 { service.add(":{number}") }
  (service, parts)
}

fn ProviderEntry.checked(self) -> Provider {
  (api, zones) = match @api {
    :cloudflare => @cloudflare_keys()
    :dyndns2 => @dyndns2_keys()
  }

  resolver = @resolver else none
  resolved_zones = zones.filter(zone => zone.use_resolver and resolver is not none)
  Provider {
    name: @name,
    url: checked_url(@url, "provider {@name}"),
    token: settings.Secret.of(@token),
    limit: WindowLimit { n: @limit.requests, per: @limit.per },
    edits_may_wait: @edits_may_wait else false,
    resolver: resolver.map(setting => checked_url(setting, "the resolver of {@name}")),
    targets: zones.flat_map(zone => zone.targets()),
    needs_lookup: Set.of(resolved_zones.flat_map(zone => zone.targets())),
    api,
  }
}

fn ProviderEntry.cloudflare_keys(self) -> (Api, List<ZoneEntry>) {
  if @username is not none { fail @stray_key("username") }
  if @names is not none { fail @stray_key("names") }
  (:cloudflare, @zones else fail @missing_key("zones"))
}

// A dyndns2 service has no zones, so all its names go in one.
fn ProviderEntry.dyndns2_keys(self) -> (Api, List<ZoneEntry>) {
  if @zones is not none { fail @stray_key("zones") }
  if @edits_may_wait is not none { fail @stray_key("edits_may_wait") }
  if @resolver is not some(some(_)) { fail @missing_key("resolver") }
  username = @username else fail @missing_key("username")
  names = @names else fail @missing_key("names")
  (:dyndns2(username), [ZoneEntry { id: "dyndns2", ipv4: names }])
}

fn ProviderEntry.missing_key(self, key: LogLine) -> settings.Invalid {
  invalid("provider {@name} needs the key {key}, since its api is {@api.name}")
}

fn ProviderEntry.stray_key(self, key: LogLine) -> settings.Invalid {
  invalid("provider {@name} can't have the key {key}, since its api is {@api.name}")
}

fn ZoneEntry.targets(self) -> List<Target> { @targets_in(:ipv4, @ipv4) + @targets_in(:ipv6, @ipv6) }

fn ZoneEntry.targets_in(self, family: Family, hosts: [Text]) -> List<Target> {
  hosts.map(text => {
    host = HostName.parse(text) else fail invalid("{text} isn't a host name")

    // A provider adds its zone's name to a short one on a create, but not in a listing.
    if not Text(host).has('.') { fail invalid("name {text} has to be written in full") }
    Target { zone: @id, host, family }
  })
}

// The message leaves the URL out, since it may hold a key.
fn checked_url(setting: Setting, whose: LogLine) -> Url {
  settings.parse_url(setting) else fail invalid("{whose} needs an http or https URL")
}

fn refuse_repeats(what: LogLine, keys: [Text]) {
  var seen = Set<Text>()
  for key in keys {
    if not seen.add(key) { fail invalid("{what} {key} is listed twice") }
  }
}

fn invalid(reason: LogLine) -> settings.Invalid { settings.invalid("config", reason) }
