// Has each site's searches take turns, so that slow ones leave connections for the other sites.
import error
import server/slots
import ./access { Technician }

// The database has 16 connections, and lets a quarter of them be used for sheets.
const turns_per_site = 2

// This leaves a search half of its request's time.
const longest_wait = 15s

// A search can keep a connection for many seconds, so a site's searches take turns. The caller
// mustn't have a transaction open, since that would keep a connection while it waits.
pub fn in_turn<R>(caller: Technician, run: fn() -> R fails error.Error) -> R {
  slots.run_when_free("search/{caller.site.id}", () => turns_per_site, longest_wait, () => {
    caller.check_still_admitted()
    run()
  }) else fail error.new(429, "The site's other searches are taking too long.", code: "busy")
}
