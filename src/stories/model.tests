// Compares the worker with a simple model of one name, on generated events.
import server/scenarios { Peers, start_command, wait }
import ./office { Internet, in_office, mark, new_edits, start_worker, vpn_record }
import ./worker { Ending, arguments, bad_rounds, end_run, saved_status, set_grace, set_timing }

with scenarios
with Peers = Internet {}

table Sight   | text: Str         | means: Str    | is_public: Bool {
  home        | "8.8.8.8"         | "8.8.8.8"     | true
  home_mapped | "::ffff:808:808"  | "8.8.8.8"     | true
  away        | "9.9.9.9"         | "9.9.9.9"     | true
  away_padded | "009.009.009.009" | "9.9.9.9"     | true
  router      | "192.168.1.1"     | "192.168.1.1" | false
  nothing     | "<html>"          | ""            | false
}

// `rewrite` is someone setting vpn's A record by hand, and keeping it or leaving it to the worker.
type Event = see([Sight; 3]) | rewrite(Sight, is_taken: Bool) | restart(Ending)
type Events = List<Event> where it.size <= 6
type ShortGrace = Int where 0 <= it <= 7

test "the worker makes just the edits that the spec calls for" (
  grace: ShortGrace?,
  events: Events,
) {
  set_time_limit(120s)
  in_office(() => {
    set_timing(`"recheck_every": 60`)
    if grace is some(rounds) { set_grace(rounds) }
    var sights = [Sight.home; 3], held = Sight.home, is_ours = true
    var bad_in_a_row = 0, state = "current"
    Peers.zones["acme"] = [vpn_record("1", "A", held.text), vpn_record("2", "AAAA", "2a00::1")]
    var worker = start_worker()
    for event in events {
      match event {
        :see(seen) => {
          sights = seen
          for at, sight in seen { Peers.sights["w{at + 1}"] = sight.text }
        }
        :rewrite(content, is_taken) => {
          held = content
          is_ours = not is_taken
          Peers.zones.get_or_insert("acme", [])[0] =
            vpn_record("1", "A", content.text, if is_taken { none } else { mark })
        }
        :restart(ending) => {
          end_run(worker, ending)
          worker = start_command(arguments)
          bad_in_a_row = 0
          state = "no_address"
        }
      }

      // A record that's rewritten soon after an edit looks like a listing that lags, so this leaves
      // time for that edit to be given up on.
      wait(3m)
      edits = new_edits().filter(change => change.starts_with("acme"))
      majority = sights.first_where(
        sight => sight is not :nothing and sights.count(other => other.means == sight.means) >= 2
      )
      agreed = if majority?.is_public == true { majority } else { none }

      // There's a round a minute.
      bad_in_a_row = if majority is none { bad_in_a_row + 3 } else { 0 }
      if agreed is some(wanted) and is_ours and wanted.means != held.means {
        expect edits == ["acme sets {wanted.means}"]
        held = wanted
      } else {
        expect edits == []
      }

      state = match agreed {
        none if 0 < bad_in_a_row <= (grace else 0) => state
        none => "no_address"
        some(wanted) if wanted.means == held.means => "current"
        some(_) => "blocked"
      }

      expect saved_status().names[0].state == state and bad_rounds() == [bad_in_a_row, 0]
      expect saved_status().lagging.has("vpn.example.com") == (state != "current")
    }
  })
}
