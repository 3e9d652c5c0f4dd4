# Fleet Aging Trim Advisor

An HTTP service on Postgres. Technicians log their devices' frequency offsets, and it fits each
crystal's aging, predicts the offset at the next visit, and recommends the trim code that best
cancels it. Each site sees only its own devices.

## Running it

Postgres 14 or later has to be installed. Without `DATABASE_URL`, `with-database` starts one for
trying things out. In production, set `DATABASE_URL` and run the program itself. It listens on `HOST`
and `PORT`, which are 127.0.0.1 and 8080 by default.

    stet build
    export ADMIN_TOKEN=$(openssl rand -hex 16)
    sh kit/bin/with-database tmp/main &

Once it's listening, the admin adds a site and a technician, who adds a device and measures it:

    api() { token=$1 route=$2; shift 2; curl -s "127.0.0.1:8080$route" -H "Authorization: Bearer $token" "$@"; }
    field() { python3 -c "import json, sys; print(json.load(sys.stdin)['$1'])"; }

    api $ADMIN_TOKEN /sites --json '{"name": "Oslo"}'
    api $ADMIN_TOKEN /sites/1/technicians --json '{"name": "Ann"}'
    ann=$(api $ADMIN_TOKEN /technicians/1/token -X POST | field token)

    id=$(api $ann /devices --json '{"serial": "A-1", "installed_on": "2026-06-01", "visit_interval_days": 900,
      "trim_step_ppb": 10, "lowest_code": -128, "highest_code": 127}' | field id)
    api $ann /devices/$id/measurements --json '{"age_days": 9, "offset_ppb": 50, "trim_code": null}'
    api $ann /devices/$id/measurements --json '{"age_days": 99, "offset_ppb": 20, "trim_code": -5}'

    api $ann /devices -G --data-urlencode 'filter=predicted_drift_ppb > 50 and headroom < 200' -d sort=headroom
    api $ann /visits.csv

At its next visit, 999 days old, that device is predicted to run 90 ppb fast without its trim, so its
code is -9.

Every measurement has to give `trim_code`, or it gets 400. That's the code that was set as it was taken,
which has to be in the device's range, or `null` if there was no correction, whatever the range.

## Routes

| Caller | Route | |
|-|-|-|
| Admin | `POST`, `GET /sites` | Takes a `name` |
| | `POST`, `GET /sites/:id/technicians` | Takes a `name` |
| | `POST /technicians/:id/token` | A new token, which ends the last one |
| | `DELETE /technicians/:id` | |
| Technician | `POST /devices` | Takes the six settings in the example |
| | `GET`, `PATCH`, `DELETE /devices/:id` | A patch may have any of the settings |
| | `POST`, `GET /devices/:id/measurements` | Takes `age_days`, `offset_ppb` and `trim_code` |
| | `DELETE /devices/:id/measurements/:measurement` | |
| | `GET /devices?filter=&sort=` | The matches, and their `total` |
| | `GET /visits.csv?filter=&sort=` | All of the matches as a sheet, by default with the earliest visit first |
| Anyone | `GET /healthz` | Whether the server is up. It doesn't ask the database |

A list has up to `limit` (100) `items`, and a `next` to send as `after` if there are more. A write
that's sent again within a day, with the same `Idempotency-Key` header, is only made once, unless it's
for a token.

In the sheet, a serial that has a digit or could run as a formula gets a `'` in front, so that a
spreadsheet doesn't turn MAR12 into a date. Excel shows the mark, and anyone who loads the sheet into
another program has to strip it.

A device has its `id`, its settings, and the fields below. A filter or a sort order can name any of
them, as in `last_visit_on < 2027-01-01 or needs_new_crystal` and `-predicted_drift_ppb,headroom`.

| Field | |
|-|-|
| `measurement_count`, `last_visit_on` | The last visit is the day of the measurement with the greatest age |
| `next_visit_on`, `predicted_for` | When the next visit is due, and that day or today, whichever is later |
| `initial_offset_ppb`, `aging_rate_ppb` | The curve: offset = initial + rate × ln(1 + age in days) |
| `predicted_offset_ppb`, `predicted_drift_ppb` | The untrimmed offset on `predicted_for`, and its size without the sign |
| `recommended_code` | The code for which code × step comes nearest to cancelling that offset |
| `headroom` | How many codes lie beyond that one, up to the nearer end of the range |
| `needs_new_crystal` | Whether cancelling the offset takes more than the range has |

## The curve

A device's span is its greatest measured age less its least. If that's at least a tenth of the greatest
age, the curve is fitted by least squares. Readings that are closer together, or all of one age, can't
tell aging from noise, so their curve is flat. Its rate is 0, and its initial offset is the mean of all
the measurements, each with its trim taken out. The advice follows from either curve in the same way,
so a device with a flat one can still be marked.

That rule has two limits:
- A flat curve leaves out real aging, until the device has readings that are far enough apart.
- A span that only just passes can still magnify noise. Readings at 1,620 and 1,800 days that differ by
  20 ppb predict 35 ppb more a year on. It's worse on a young crystal: at 9 and 10 days, they predict
  741 ppb more.

## What's proved, and what's tested

**Proved,** of every forecast that's worked out:
- A measured device gets a code between its lowest and highest. No other code in that range cancels
  the predicted offset better, and a tie goes to the smaller magnitude.
- It's marked as needing a new crystal exactly when the correction is beyond the range, and its code
  is then the nearer end. Otherwise the code leaves it at most half a step off.
- If the range has code 0, the recommended code is never worse than that.
- Its headroom is the distance to the nearer end, and its drift is the size of its predicted offset.
- Its count and last visit are those of its measurements. The next visit is an interval after the
  last, or after the installation, and the prediction is for that day or today, whichever is later.
- The fit is given each measurement once, less the correction of its `trim_code`. So setting the
  recommended code and logging what's then measured doesn't make a steady crystal seem to move.
- If its ages span less than a tenth of the greatest, its aging rate is 0, and its initial offset is
  the mean of all of those measurements.
- If its logged codes are in range, working it out can only panic on a date past the year 9999, or a
  curve too large to save.

These proofs stop at the floating point. That a longer span gets the least-squares curve, a curve's value
at an age, its rounding, and that it's never too large, are only tested.

**Proved,** of the calls that the server makes:
- Devices and measurements are only written by the functions that src/main.stet lists, whatever route
  or job is added.
- Adding or removing a measurement is followed by a refit of that device. One that's added is inserted
  once, as it was sent, and the advice that comes back is that refit's.
- A measurement is only stored if it was read from a request that gave its `trim_code`, as a code or
  `null`. That the JSON reader tells a null from a missing field is only tested.
- A change of settings saves the patched settings, with a new forecast.
- The nightly job saves a forecast for each device that it's given, unless it fails, and only then puts
  off the next refit. That it's given them all, and that the next is at midnight, are only tested.
- The forecast that's saved is worked out from the settings that are saved with it, and from the
  measurements that were just fetched for that one device.
- A measurement is only logged, and settings are only changed, if the logged codes are in range.
- A page of devices, its total and the sheet are asked of the rows of the caller's site.
- No route builds a search without waiting for a turn. That each site has just two is only tested.

These proofs stop at the SQL, since they don't know which rows a statement reaches. That sign-in finds
the right site, and that src/access.stet's rows are just that site's or that device's, are only tested.

**Checked at run time:** the ranges of all inputs, and by the database, whoever writes to it:
- A device's code is in range and nearest, with ties as above, and its mark, headroom and drift agree
  with its settings and predicted offset. It has all of those figures, or no measurements and none.
- Its next visit is an interval after its last, and its prediction isn't for an earlier day.
- Its count and last visit agree with its saved measurements, whose codes are all in its range.

The database doesn't check the curve or the predicted offset against the measurements.

**Only tested,** besides what's named above:
- That nothing which a site is sent depends on another site's devices. Two scenes are each played in
  two worlds, and every route has to answer alike in both, including totals, order, `next`, refusals,
  the sheet and a reused `Idempotency-Key`. How long a reply takes isn't compared.
- That what's shown agrees with a plain model after any series of changes, and that nothing is lost
  when several technicians write at once.
- That two readings never predict a change of over seven times their difference, at twice the later age.
- Searches on every field that a device shows, pages, and the sheet's cells.
- That every device is refitted each midnight, even while others' refits fail.

test/large_site.py runs the built server with 100,000 devices at one site, 10,000 measurements of one
device, 3,000 refits that fail, and a flood of slow searches while another site works.
test/waiting_searches.py has searches wait too long for their turn, or until their technician is removed.
