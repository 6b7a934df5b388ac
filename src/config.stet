// The operator's config file. All of it is checked before the worker calls anyone.
import json { Json }
import rate_limit { WindowLimit }
import settings
import system { Setting }
import time
import url
import ./address { Family }
import ./name { HostName, Target, ZonedTarget }
import ./standing { GraceRounds }

pub data Config {
  mark: Text,
  grace_rounds: GraceRounds,
  timing: Timing,
  witnesses: List<Witness>,
  entries: List<Entry>,
}

pub data Timing {
  ask_every: Interval = 1m,
  poll_every: Interval = 10s,
  resend_after: Interval = 2m,
  recheck_every: Interval = 15m,
  repeat_after: Interval = 1h,
}

// With a `field`, the witness answers with a JSON object that has the address there.
pub data Witness { label: Text, family: Family, url: Url, field: Text? }

// One item of the file's `providers`.
pub type Entry = cloudflare(CloudflareEntry) | dyndns2(DyndnsEntry)

// What both kinds of entry have. For dyndns2, the token is the password.
pub data Account { name: Text, url: Url, token: settings.Secret, limit: WindowLimit }

pub data CloudflareEntry {
  account: Account,
  edits_may_wait: Bool,
  resolver: Url?,
  targets: List<ZonedTarget>,
  // The targets that aren't current until the resolver gives their address.
  needs_lookup: Set<Target>,
}

pub data DyndnsEntry { account: Account, username: Text, resolver: Url, targets: List<Target> }

pub fn Entry.account(self) -> Account {
  match self {
    :cloudflare(entry) => entry.account
    :dyndns2(entry) => entry.account
  }
}

pub fn Entry.targets(self) -> List<Target> {
  match self {
    :cloudflare(entry) => entry.targets.map(zoned => zoned.target())
    :dyndns2(entry) => entry.targets
  }
}

// These bounds are those of the rate limiter.
pub type Interval = time.Seconds
  where 0s < it <= 8784h, "must be above 0 and at most a year, in seconds"

type Requests = Int where 1 <= it <= 0x7fff_ffff

type Word = Text where not it.is_blank(), "can't be blank"

// It's part of a file's name, which has room for 255 bytes, and where each byte may take three.
type ProviderName = Word where it.size <= 64, "a provider's name can be at most 64 bytes of UTF-8"

// The file as it's written, before it's checked.
data File {
  owner: Word,
  grace_rounds: GraceRounds = 0,
  timing: Timing = Timing {},
  witnesses: List<RawWitness>,
  providers: List<RawEntry>,
}

data RawWitness { url: Setting, family: Family = :ipv4, field: Text? = none }

data RawEntry {
  name: ProviderName,
  api: ApiName = :cloudflare,
  url: Setting,
  token: Setting,
  limit: RawLimit,
  resolver: Setting?? = none,  // the only key that may be null
  // Just for Cloudflare's API.
  edits_may_wait: Bool? = none,
  zones: List<RawZone>? = none,
  // Just for dyndns2.
  username: Word? = none,
  names: List<Text>? = none,
}

RawEntry is Json { null_is_none = false }

type ApiName = cloudflare | dyndns2

data RawLimit { requests: Requests, per: Interval }
data RawZone { id: Word, ipv4: List<Text> = [], ipv6: List<Text> = [], use_resolver: Bool = true }

File is Json

// Call this inside `settings.load`.
pub fn read_file(path: Path) -> Config {
  file = settings.read_json<File>(path)
  config = Config {
    mark: "address-publisher:{file.owner}",
    grace_rounds: file.grace_rounds,
    timing: file.timing,
    witnesses: file.witnesses.map(entry => entry.checked()),
    entries: file.providers.map(entry => entry.checked()),
  }

  config.check()
  config
}

fn Config.check(self) {
  // One service under two spellings could outvote the others.
  refuse_repeats("witness", @witnesses.map(witness => "{witness.label} {witness.family.name}"))
  refuse_repeats("provider", @entries.map(entry => entry.account().name))
  if @entries.is_empty() { fail invalid("there are no providers") }

  for entry in @entries {
    account = entry.account()
    targets = entry.targets()
    if targets.is_empty() { fail invalid("provider {account.name} has no names") }
    if entry is :cloudflare(cloudflare) and account.limit.n == 1 and not cloudflare.edits_may_wait {
      fail invalid(
        "provider {account.name} needs a limit of 2 requests or more, so that an edit can follow its listing at once. Or set edits_may_wait, and a record that's taken over during the wait may be overwritten"
      )
    }

    refuse_repeats("name", targets.map(target => "{target}"))
    for target in targets {
      if not @witnesses.any(witness => witness.family == target.family) {
        fail invalid("{target.host} needs a witness for {target.family.name}")
      }
    }
  }

  @refuse_shared_accounts()
  @refuse_shared_records()
}

// Each entry keeps its own count and pauses, so two for one account would break its limit.
fn Config.refuse_shared_accounts(self) {
  var names = Map<(Text, Text), Text>()
  for entry in @entries {
    account = entry.account()
    identity = (
      account.normalized_url(),
      match entry {
        :cloudflare(_) => "token {account.token.expose()}"
        :dyndns2(dyndns) => "username {dyndns.username}"
      },
    )

    if names.get(identity) is some(earlier) {
      fail invalid(match entry {
        :cloudflare(_) => "providers {earlier} and {account.name} have the same URL and token, so they are one account that is listed twice. Merge them, and set use_resolver to false in the zone entries whose names DNS never shows"
        :dyndns2(_) => "providers {earlier} and {account.name} have the same URL and username, so they are one account that is listed twice. Merge their names"
      })
    }

    names[identity] = account.name
  }
}

// The same text for every spelling of one URL. It's only for comparing.
fn Account.normalized_url(self) -> Text {
  (service, parts) = locate(@url, "provider {@name}")
  scheme = parts.normalized_scheme() else panic("a checked URL has a scheme")
  port = parts.port else if scheme == "https" { 443 } else { 80 }
  path = parts.path.trim_suffix("/")
  "{scheme} {service} {port} {path.percent_decode() else path} {parts.query else ""}"
}

// Two entries for one API would each send every edit to a name that they shared.
fn Config.refuse_shared_records(self) {
  var seen = Set<(Text, Text, Text, Target)>()
  for entry in @entries {
    account = entry.account()
    (service, parts) = locate(account.url, "provider {account.name}")
    for (group, target) in entry.grouped_targets() {
      if not seen.add((service, parts.path.trim_suffix("/"), group, target)) {
        fail invalid("name {target.host} is listed twice for the URL of provider {account.name}")
      }
    }
  }
}

// For comparing entries. Cloudflare's names are grouped by zone, and dyndns2's are all one group.
fn Entry.grouped_targets(self) -> List<(Text, Target)> {
  match self {
    :cloudflare(entry) => entry.targets.map(zoned => (zoned.zone, zoned.target()))
    :dyndns2(entry) => entry.targets.map(target => ("dyndns2", target))
  }
}

fn RawWitness.checked(self) -> Witness {
  location = checked_url(@url, "a witness")
  (label, _) = locate(location, "a witness")
  Witness { label, family: @family, url: location, field: @field }
}

// Returns the URL's host and any unusual port, in one spelling, and its parts as they're written.
fn locate(location: Url, whose: LogLine) -> (Text, url.Parts) {
  parts = url.parse(location) else fail invalid("{whose}'s URL is malformed")
  spelled = parts.normalized_host() else fail invalid("{whose}'s URL has no host")
  var service: Text = match address.parse(spelled) {
    some(literal) if literal is :v6(_, _) => "[{literal}]"
    some(literal) => "{literal}"
    none => spelled
  }

  if parts.port is some(number) and number is not 80 | 443 { service.add(":{number}") }
  (service, parts)
}

fn RawEntry.checked(self) -> Entry {
  match @api {
    :cloudflare => :cloudflare(@as_cloudflare())
    :dyndns2 => :dyndns2(@as_dyndns())
  }
}

fn RawEntry.as_cloudflare(self) -> CloudflareEntry {
  if @username is not none { fail @stray_key("username") }
  if @names is not none { fail @stray_key("names") }
  zones = @zones else fail @missing_key("zones")
  resolver = @resolver else none
  resolved_zones = zones.filter(zone => zone.use_resolver and resolver is not none)
  CloudflareEntry {
    account: @account(),
    edits_may_wait: @edits_may_wait else false,
    resolver: resolver.map(setting => @resolver_url(setting)),
    targets: zones.flat_map(zone => zone.targets()),
    needs_lookup: Set.of(
      resolved_zones.flat_map(zone => zone.targets()).map(zoned => zoned.target())
    ),
  }
}

fn RawEntry.as_dyndns(self) -> DyndnsEntry {
  if @zones is not none { fail @stray_key("zones") }
  if @edits_may_wait is not none { fail @stray_key("edits_may_wait") }
  some(some(resolver)) = @resolver else fail @missing_key("resolver")
  username = @username else fail @missing_key("username")
  names = @names else fail @missing_key("names")
  DyndnsEntry {
    account: @account(),
    username,
    resolver: @resolver_url(resolver),
    targets: names.map(text => Target { host: checked_host(text), family: :ipv4 }),
  }
}

fn RawEntry.account(self) -> Account {
  Account {
    name: @name,
    url: checked_url(@url, "provider {@name}"),
    token: settings.Secret.of(@token),
    limit: WindowLimit { n: @limit.requests, per: @limit.per },
  }
}

fn RawEntry.resolver_url(self, setting: Setting) -> Url {
  checked_url(setting, "the resolver of {@name}")
}

fn RawEntry.missing_key(self, key: LogLine) -> settings.Invalid {
  invalid("provider {@name} needs the key {key}, since its api is {@api.name}")
}

fn RawEntry.stray_key(self, key: LogLine) -> settings.Invalid {
  invalid("provider {@name} can't have the key {key}, since its api is {@api.name}")
}

fn RawZone.targets(self) -> List<ZonedTarget> {
  @targets_in(:ipv4, @ipv4) + @targets_in(:ipv6, @ipv6)
}

fn RawZone.targets_in(self, family: Family, hosts: [Text]) -> List<ZonedTarget> {
  hosts.map(text => ZonedTarget { zone: @id, host: checked_host(text), family })
}

fn checked_host(text: Text) -> HostName {
  host = HostName.parse(text) else fail invalid("{text} isn't a host name")

  // A provider adds its zone's name to a short one on a create, but not in a listing.
  if not Text(host).has('.') { fail invalid("name {text} has to be written in full") }
  host
}

// The message leaves the URL out, since it may hold a key.
fn checked_url(setting: Setting, whose: LogLine) -> Url {
  settings.parse_url(setting) else fail invalid("{whose} needs an http or https URL")
}

fn refuse_repeats(what: LogLine, keys: [Text]) {
  var seen = Set<Text>()
  for key in keys {
    if not seen.add(key) { fail invalid("{what} {key} is listed twice") }
  }
}

fn invalid(reason: LogLine) -> settings.Invalid { settings.invalid("config", reason) }
