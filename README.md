# Fleet Aging Trim Advisor

Field devices keep time with quartz crystals, whose frequency drifts as they age. This service tells each
site's technicians which devices to visit, and how to adjust them. It's an HTTP server that keeps its data
in Postgres, and each site sees only its own devices.

- An **offset** is how fast a device runs, in parts per billion (**ppb**). A device that's 1,000 ppb fast
  gains about 2.6 seconds a month, and a slow one has a negative offset.
- A **trim code** is a whole number that a technician sets in a device to correct it. The code times the
  device's **step** is added to its offset, so with a step of 10 ppb, code -5 cancels an offset of 50 ppb.
  Each device has a **range** of codes. A **trim** is the record that a code was left set.
- A **tolerance** is how far off a device may run, and a **round** is the devices that need a visit.

Technicians log the offsets that they measure. The service fits a curve to them, predicts each device's offset
at its next visit, and recommends the code that best cancels that. It also says when the code that's set will
stop being good enough, and **marks** a device that needs a new crystal. It refits every curve each night.

## From an empty database to a round

You need Stet, Postgres 14 or later, curl and Python 3. This starts the server on a new, temporary database,
with its log in server.log:

    stet build
    export ADMIN_TOKEN=$(python3 -c 'import secrets; print(secrets.token_hex(16))')
    DATA=$(mktemp -d) sh kit/bin/with-database tmp/main > server.log 2>&1 &
    until curl -s -o /dev/null 127.0.0.1:8080/healthz; do sleep 1; done

In the same shell, the admin adds a site and a technician, Ann, and gives her a token:

```sh
api() { token=$1 route=$2; shift 2; curl -s -w '\n' "127.0.0.1:8080$route" -H "Authorization: Bearer $token" "$@"; }
field() { python3 -c "import functools, json, sys; print(functools.reduce(dict.get, sys.argv[1:], json.load(sys.stdin)))" "$@"; }

api $ADMIN_TOKEN /sites --json '{"name": "Oslo"}'
api $ADMIN_TOKEN /sites/1/technicians --json '{"name": "Ann"}'
ann=$(api $ADMIN_TOKEN /technicians/1/token -X POST | field token)
```
```text
{"id":1,"name":"Oslo"}
{"id":1,"site_id":1,"name":"Ann"}
```

Ann adds a device that was installed 99 days ago. At 9 days old it ran 50 ppb fast with no code set, and today
it runs 20 ppb fast with -5 set. The reply to each measurement has the code that's now recommended:

```sh
installed=$(python3 -c 'import time; print(time.strftime("%Y-%m-%d", time.gmtime(time.time() - 99 * 86400)))')
id=$(api $ann /devices --json '{"serial": "A-1", "installed_on": "'$installed'", "visit_interval_days": 900,
  "trim_step_ppb": 10, "lowest_code": -128, "highest_code": 127, "tolerance_ppb": 12}' | field id)

api $ann /devices/$id/measurements --json '{"age_days": 9, "offset_ppb": 50, "trim_code": null}' | field device recommended_code
api $ann /devices/$id/measurements --json '{"age_days": 99, "offset_ppb": 20, "trim_code": -5}' | field device recommended_code
```
```text
-5
-9
```

She records that -5 was left set at 9 days old, and gets the whole device back. Your id will differ. These
replies are from 2027-01-07, and on another day every date moves with it, while the other figures stay the same.

```sh
api $ann /devices/$id/trims/9 -X PUT --json '{"code": -5}'
```
```text
{"id":"3f0c9b52-7d41-4e8a-b6a3-52c1e09d7f64","serial":"A-1","installed_on":"2026-09-30",
 "visit_interval_days":900,"trim_step_ppb":10.000,"lowest_code":-128,"highest_code":127,"tolerance_ppb":12.000,
 "measurement_count":2,"last_visit_on":"2027-01-07","next_visit_on":"2029-06-25","predicted_for":"2029-06-25",
 "initial_offset_ppb":30.000,"aging_rate_ppb":8.686,"predicted_offset_ppb":90.000,"predicted_drift_ppb":90.000,
 "recommended_code":-9,"headroom":119,"needs_new_crystal":false,"current_code":-5,"error_today_ppb":20.000,
 "retrim_on":"2027-01-07","trim_state":"out","lasting_code":-8,"crystal_runs_out_on":null}
```

It's 20 ppb off, which is `out` of its tolerance of 12. So it's in the round: a sheet of the devices that are
out of tolerance, or `due` to be before their next visit, with the most urgent first.

```sh
api $ann /visits.csv -G --data-urlencode 'filter=trim_state = "out" or trim_state = "due"' -d sort=retrim_on
```
```text
serial,next_visit_on,last_visit_on,predicted_for,predicted_offset_ppb,recommended_code,headroom,needs_new_crystal,current_code,trim_state,retrim_on,lasting_code,crystal_runs_out_on
"'A-1","2029-06-25","2027-01-07","2029-06-25","90.000","-9","119","false","-5","out","2027-01-07","-8",""
```

Ann sets the device's `lasting_code`, -8, and records it, which takes the device out of the round:

```sh
api $ann /devices/$id/trims/99 -X PUT --json '{"code": -8}' | field trim_state
```
```text
good
```

`kill $!` stops the server. In production, set `DATABASE_URL` and `ADMIN_TOKEN`, and run the program itself. It
listens on `HOST` and `PORT`, which are 127.0.0.1 and 8080 by default.

## Planning a round

**The state alone leaves some devices out.** An overdue device is never `due`, and an `unknown` one needs a
tolerance, a trim or more measurements. For all that you have to reach by some date, use the filter
`retrim_on <= DATE or next_visit_on <= DATE or trim_state = "unknown"`, with a date such as `2030-06-30`.
Take a new crystal for any whose `crystal_runs_out_on` comes before you'll be back.

**Set `lasting_code`** if the device has to be within tolerance from the day you leave it. `recommended_code` is
the best for the day of the next visit, and can leave a young crystal far off until then, so set it only if that
day is what matters or there's no tolerance. A `good` device needs no retrim before its next visit, even if its
lasting code isn't the one that's set.

**Measure again after you set a code.** A device's latest readings are those of its greatest measured age that
were taken with its current code, counting null as 0. If they average out of tolerance, it's `out`. Its error
and lasting code still go by the curve, so the error can look fine, and the lasting code can be the current one.

## Routes

| Caller | Route | What it does |
|-|-|-|
| Admin | `POST`, `GET /sites` | Adds a site by `name`, or lists them. |
| | `POST`, `GET /sites/:id/technicians` | Adds a technician by `name`, or lists them. |
| | `POST /technicians/:id/token` | Gives a new token, which ends the last one. |
| | `DELETE /technicians/:id` | Removes a technician. |
| Technician | `POST /devices` | Adds a device with the example's settings. The tolerance is optional. |
| | `GET`, `PATCH`, `DELETE /devices/:id` | Shows, changes or removes it. A patch takes any settings, and a null removes the tolerance. |
| | `POST`, `GET /devices/:id/measurements` | Logs or lists measurements. Without `trim_code`, which is null or in range, one gets 400. |
| | `DELETE /devices/:id/measurements/:measurement` | Removes a measurement. |
| | `PUT`, `DELETE /devices/:id/trims/:age_days` | Records the `code` that was left set, in place of any of that age, or removes it. |
| | `GET /devices/:id/trims` | Lists the trims by age. |
| | `GET /devices?filter=&sort=` | Lists the matching devices, with their `total`. |
| | `GET /visits.csv?filter=&sort=` | Gives all the matches as a sheet, by default with the earliest visit first. |
| Anyone | `GET /healthz` | Says whether the server is up, without asking the database. |

A list has up to `limit` (100) `items`, and a `next` to send as `after` if there are more. A write that's repeated
within a day with the same `Idempotency-Key` header is only made once, unless it's for a token. A new or changed
serial gets 400 if it begins or ends with white space, or has a control character. `a-1` and `A-1` are two serials.

A filter or a sort order can name any field of a device, as in `predicted_drift_ppb > 50 or needs_new_crystal` and
`-predicted_drift_ppb,headroom`. A filter gets 400 if it compares `trim_state` by `=`, `!=`, `in` or `not in` with
a text that isn't exactly a state. The list of devices takes only `filter`, `sort`, `limit` and `after`, and the
sheet only the first two. Any other parameter gets a 400 that names it, though other routes ignore unknown ones.

## A device's fields

| Field | What it is |
|-|-|
| `measurement_count`, `last_visit_on` | The last visit is the day of the measurement with the greatest age. |
| `next_visit_on`, `predicted_for` | The next visit is an interval after the last, or after the installation. The prediction is for that day, or today if it's overdue. |
| `initial_offset_ppb`, `aging_rate_ppb` | The curve is offset = initial + rate × ln(1 + age in days). It's fitted by least squares, with each measurement's correction taken out. |
| `predicted_offset_ppb`, `predicted_drift_ppb` | These are the uncorrected offset on `predicted_for`, and its size without the sign. |
| `recommended_code`, `headroom` | These are the code that comes nearest to cancelling that offset, and its distance from the nearer end of the range. |
| `needs_new_crystal` | This is the mark. It's true if cancelling that offset takes more than the range has. |
| `current_code` | This is the code of the trim with the greatest age. It's null if a measurement of a greater age has another code, counting null as 0. |
| `error_today_ppb` | This is today's offset plus that code's correction. It's within tolerance if its size is at most `tolerance_ppb`. |
| `retrim_on` | This is the first day, from today on, when the current code isn't within tolerance. It's today if the latest readings are out. |
| `trim_state` | The first that applies is shown: `unknown` without a tolerance, current code or curve, `out` if today's error or the latest readings are out of tolerance, `unknown` if the curve is flat for want of a span (see Limits), `due` if `retrim_on` is before `next_visit_on`, or `good`. It sorts as text. |
| `lasting_code` | This is the code in range that's within tolerance today and stays so longest, or null if none is. Of several, it's a `good` device's current code if that's one of them, or else the nearest to the recommended code. |
| `crystal_runs_out_on` | This is the first day when the range isn't enough. It's looked for from today if the device is marked, and otherwise from `predicted_for`, since a crystal can age into its range. |

The last six are the trim fields. They use the curve's offsets, rounded as the prediction is, and a device that's
installed tomorrow takes that as today. They look ahead 7,305 days, or to `predicted_for` if that's later, and
count anything beyond as never. A field is null for never, or if something that it needs is missing.

## Limits

- The curve knows nothing of noise or temperature. A small error in it can move a date by months, and a lasting
  code may start at the very edge of the tolerance. So give a tighter tolerance than the device needs.
- If a device's measured ages span less than a tenth of the greatest, or are all the same, its curve is flat at
  their mean offset. That leaves out real aging, though the device can still be marked.
- A span that only just passes can magnify noise. Readings at 1,620 and 1,800 days that differ by 20 ppb predict
  35 ppb more a year on, and at 9 and 10 days they predict 741 ppb more.
- A measurement on the day of a trim never casts doubt on that trim, even if it has another code, so put the
  right one. If it has the trim's code, it can still make the device `out`.
- A trim that's dated tomorrow hides today's, so delete a mistaken one.
- `!=` matches nulls, so `lasting_code != current_code` also finds devices that lack either or both.
- Pages can miss a device that changes between them, so plan a round from the sheet.
- Serials sort by the database's collation, but filters compare their bytes. So `serial < "a"` needn't give
  the devices that are listed before `a`.
- The sheet puts a `'`, which Excel shows, before a serial that a spreadsheet might change or run. Leaving aside
  any `'` that it already begins with, that's `true` or `false` in any case, one that begins like a formula (as with
  `=`, `+`, `-` or `@`), and one with a digit from 0 to 9, unless it's a plain number of up to 11 digits with no
  leading zero. A formula's sign after a comma, a semicolon or a double quote gets it inside, as in `a;'-b`.
- That `'` can't always be stripped, since it may be inside or be the serial's own, as in `'abc`. Take exact
  serials from `GET /devices`.
- Stop older releases before upgrading, since their writes leave the trim fields stale until the next refit.

## What's proved, and what's only tested

`stet prove` proves the following for every input. The proofs are about the fitted curve and not the real
crystal, and they stop at the floating point. The least-squares fit itself, a curve's value at an age, its
rounding, and that it's never too large, are only tested.

**The advice is proved.**
- The recommended code is in range, no other cancels the predicted offset better, and a tie goes to the smaller
  magnitude. A device is marked exactly when its range isn't enough, and its code is then the nearer end.
  Otherwise it's left at most half a step off.
- The count, visit dates, drift and headroom are as the table says. Trims and tolerances change none of this.
- The fit is given each measurement once, less its correction. Ages that span less than a tenth of the greatest
  give a flat curve at their mean offset.
- If the logged codes are in range, this work can only panic on a date past the year 9999, or a curve too large to save.

**The trim fields are proved** to come from the same curve as the prediction.
- The current code, today's error and the state are as the table says, and an overdue device is never `due`.
- A device whose latest readings are out is `out`, with a `retrim_on` of today. Any other is out of tolerance on
  its `retrim_on`. The range isn't enough on `crystal_runs_out_on`, which is after `predicted_for` unless it's marked.
- The lasting code is in range and within tolerance today, and a measured device with a tolerance only lacks one if
  no code is. A trim can only change it to a `good` device's current code.
- If a curve's rounded offsets only rise or only fall, those two days are the first such days, and the lasting code is
  the one that the table describes. A `good` device is then within tolerance today and on every day before its
  next visit, though it may be out on that day, or tomorrow if it's overdue. That all curves do so is only tested.

**The server's calls are proved,** though a proof can't see which rows a SQL statement reaches.
- Only the functions that src/main.stet lists write devices, measurements or trims. A new measurement or trim is
  saved as it was given, and a patch saves the patched settings. Each change refits the device, from its
  settings and the measurements and trims that were just fetched for it.
- A measurement is only saved if its request gave a `trim_code`. No measurement, trim or patch is saved if that
  would put a code out of range, and no new serial skips the check for white space and control characters.
- The nightly job saves a forecast for each device that it's given, unless it fails, before it puts off the next refit.
- A page of devices, its total and the sheet are asked of the caller's site's rows, and each search waits its turn.

**The database checks some rules again,** whoever writes to it. A device's recommended code, mark, headroom, drift, count and
visit dates have to agree with its settings, predicted offset and measurements. Logged and recorded codes have to be
in range, with one trim at most for each age. It doesn't check the curve, the predicted offset or the trim fields.

**Everything else is only tested,** by `stet test --scripts`. That includes:
- Sign-in finds the right site, each SQL statement reaches only the rows that it should, and no reply depends on
  another site's devices. How long a reply takes isn't compared.
- Each route passes on what its request gave, and replies with the result. A null is told from a missing field,
  a trim replaces one of the same age, and the serial check knows the right characters and accepts all others.
- Inputs out of range, trims in the future, misspelt states and unknown parameters are refused.
- Filters, sort orders, pages and the sheet's cells are right, and each site has just two turns.
- Every device is refitted each midnight, even while others fail, and working out the trim fields doesn't panic.
- The server agrees with a plain model after any series of changes, and loses nothing when several people write at once.
- Two readings never predict a change of over seven times their difference, at twice the later age.

The scripts in test/ run the built server on this page's example, on 100,000 devices, on a device with 10,000
measurements and 36,526 trims, and through a flood of slow searches.
