# Fleet Aging Trim Advisor

An HTTP service on Postgres. Technicians log their devices' frequency offsets, and it fits each
crystal's aging, predicts the offset at the next visit, and recommends the trim code that best
cancels it. Given a tolerance and the code that was left set, it also says when each trim runs out.
Each site sees only its own devices.

## Running it

Postgres 14 or later has to be installed. Without `DATABASE_URL`, `with-database` starts one for
trying things out. In production, set `DATABASE_URL` and run the program itself. It listens on `HOST`
and `PORT`, which are 127.0.0.1 and 8080 by default.

    stet build
    export ADMIN_TOKEN=$(openssl rand -hex 16)
    sh kit/bin/with-database tmp/main &

Once it's listening, the admin adds a site and a technician, who adds a device and measures it:

    api() { token=$1 route=$2; shift 2; curl -s "127.0.0.1:8080$route" -H "Authorization: Bearer $token" "$@"; }
    field() { python3 -c "import json, sys; print(json.load(sys.stdin)['$1'])"; }

    api $ADMIN_TOKEN /sites --json '{"name": "Oslo"}'
    api $ADMIN_TOKEN /sites/1/technicians --json '{"name": "Ann"}'
    ann=$(api $ADMIN_TOKEN /technicians/1/token -X POST | field token)

    id=$(api $ann /devices --json '{"serial": "A-1", "installed_on": "2026-06-01", "visit_interval_days": 900,
      "trim_step_ppb": 10, "lowest_code": -128, "highest_code": 127}' | field id)
    api $ann /devices/$id/measurements --json '{"age_days": 9, "offset_ppb": 50, "trim_code": null}'
    api $ann /devices/$id/measurements --json '{"age_days": 99, "offset_ppb": 20, "trim_code": -5}'

    api $ann /devices -G --data-urlencode 'filter=predicted_drift_ppb > 50 and headroom < 200' -d sort=headroom
    api $ann /visits.csv

At its next visit, 999 days old, that device is predicted to run 90 ppb fast without its trim, so its
code is -9.

A new or changed serial gets 400 if it begins or ends with white space, or has a control character. Case
matters, so `a-1` and `A-1` are two devices.

Every measurement has to give `trim_code`, or it gets 400. That's the code that was set as it was taken,
which has to be in the device's range, or `null` if there was no correction, whatever the range.

## Planning a round

Give each device a `tolerance_ppb`, which is how far off it may run. At each visit, measure it, set a
code, and record that code under the device's age:

    api $ann /devices/$id -X PATCH --json '{"tolerance_ppb": 12}'
    api $ann /devices/$id/trims/99 -X PUT --json '{"code": -8}'

Then fetch the devices that are out of tolerance, or will be before their next visit, most urgent first:

    api $ann /visits.csv -G --data-urlencode 'filter=trim_state = "out" or trim_state = "due"' -d sort=retrim_on

The state alone leaves some out. A device whose visit is overdue is never `due`, and one that's `unknown`
needs a tolerance, a recorded trim or more measurements. For all that a round has to reach by some date:

    api $ann /visits.csv -G -d sort=retrim_on,next_visit_on --data-urlencode \
      'filter=retrim_on <= 2027-06-30 or next_visit_on <= 2027-06-30 or trim_state = "unknown"'

Take a new crystal for any whose `crystal_runs_out_on` comes before you'll be back.

**Which code to set.** Set `lasting_code` if the device has to be within tolerance from the day you
leave it. `recommended_code` is the best for the day of the next visit, so it can leave a young crystal
far off until then. At 99 days old, the example's device is 20 ppb off with the recommended -9, while
the lasting -8 keeps it within 12 ppb for over three years. Set `recommended_code` if only the accuracy
around the next visit matters, or there's no tolerance. If a measured device has a tolerance and no
lasting code, no code in its range is good enough today.

A `good` device's lasting code is the one that's already set, unless another lasts longer. With a
tolerance of 50, the example's device is `good` with -8, so its lasting code is -8 and it can be left
alone. It's also `good` with -5, but that runs out in about eight years and -9 doesn't in twenty, so its
lasting code is then -9. So go by `trim_state`, and not just by whether the two codes differ: a `good`
device needs no retrim before its next visit, whatever its lasting code.

**A reading can overrule the curve.** A device's latest readings are those of its greatest measured age
whose `trim_code` is its current code, counting null as 0. If their mean is out of tolerance, it's `out` until
its measurements, current code or tolerance say otherwise. Its `error_today_ppb` and `lasting_code` still go
by the curve, so the error can look fine, and the lasting code can be the one that's already set. Measure it
again after you set a code.

**Leave a margin.** These dates are only as good as the curve, which knows nothing of noise or
temperature. Aging slows, so a small error in the curve can move a date by months, and a lasting code may
start at the very edge of the tolerance. So give a tolerance that's tighter than the device really needs.

## Routes

| Caller | Route | |
|-|-|-|
| Admin | `POST`, `GET /sites` | Takes a `name` |
| | `POST`, `GET /sites/:id/technicians` | Takes a `name` |
| | `POST /technicians/:id/token` | A new token, which ends the last one |
| | `DELETE /technicians/:id` | |
| Technician | `POST /devices` | Takes the six settings in the example, and may have `tolerance_ppb` |
| | `GET`, `PATCH`, `DELETE /devices/:id` | A patch may have any of the settings. A null removes the tolerance |
| | `POST`, `GET /devices/:id/measurements` | Takes `age_days`, `offset_ppb` and `trim_code` |
| | `DELETE /devices/:id/measurements/:measurement` | |
| | `PUT`, `DELETE /devices/:id/trims/:age_days` | Takes the `code` that was left set, replaces any trim of that age, and replies with the device |
| | `GET /devices/:id/trims` | Each `age_days` and `code`, by age |
| | `GET /devices?filter=&sort=` | The matches, and their `total` |
| | `GET /visits.csv?filter=&sort=` | All of the matches as a sheet, by default with the earliest visit first |
| Anyone | `GET /healthz` | Whether the server is up. It doesn't ask the database |

A list has up to `limit` (100) `items`, and a `next` to send as `after` if there are more. A write
that's sent again within a day, with the same `Idempotency-Key` header, is only made once, unless it's
for a token.

The list of devices takes only `filter`, `sort`, `limit` and `after`, and the sheet only `filter` and `sort`.
Any other parameter gets a 400 that names it. Other routes ignore unknown parameters.

In the sheet, some serials get a `'` in front, so that a spreadsheet doesn't turn MAR12 into a date, or run
a formula. Excel shows the mark. Leaving aside any `'` that they already begin with, these get one:
- A serial with a digit from 0 to 9, unless it's a plain number of up to 11 digits with no leading zero.
  So `A-1` and `007` do, and `12345` doesn't.
- `true` and `false`, in any case.
- One that could run as a formula, such as any that begins with `=`, `+`, `-` or `@`. If such a sign follows
  a comma, a semicolon or a double quote, the mark goes inside the serial, as in `a;'-b`.

The mark can't always be stripped to get the serial back, since it may be inside, or be the serial's own:
`'abc` is written as it is. A program that needs exact serials should take them from `GET /devices`.

A device has its `id`, its settings, and the fields below. A filter or a sort order can name any of
them, as in `last_visit_on < 2027-01-01 or needs_new_crystal` and `-predicted_drift_ppb,headroom`.
A filter gets 400 if it compares `trim_state` by `=`, `!=`, `in` or `not in` with a text that isn't exactly one of the
four states.

| Field | |
|-|-|
| `measurement_count`, `last_visit_on` | The last visit is the day of the measurement with the greatest age |
| `next_visit_on`, `predicted_for` | When the next visit is due, and that day or today, whichever is later |
| `initial_offset_ppb`, `aging_rate_ppb` | The curve: offset = initial + rate × ln(1 + age in days) |
| `predicted_offset_ppb`, `predicted_drift_ppb` | The untrimmed offset on `predicted_for`, and its size without the sign |
| `recommended_code` | The code for which code × step comes nearest to cancelling that offset |
| `headroom` | How many codes lie beyond that one, up to the nearer end of the range |
| `needs_new_crystal` | Whether cancelling the offset takes more than the range has |
| `current_code` | The code of the trim with the greatest age. It's null if a measurement of a greater age has another `trim_code`, counting null as 0 |
| `error_today_ppb` | Today's offset plus that code's correction. It's within tolerance if its size is at most `tolerance_ppb` |
| `retrim_on` | The first day, from today on, when the current code isn't within tolerance. It's today if the latest readings average out of tolerance |
| `trim_state` | The first that applies: `unknown` without a tolerance, current code or curve, `out` if it isn't within tolerance today or its latest readings average out of tolerance, `unknown` if the curve is flat for want of a span, `due` if `retrim_on` is before `next_visit_on`, or `good`. It sorts as text |
| `lasting_code` | The code in range that's within tolerance today and stays so longest. Of several, `current_code` if it's one of them and the state is `good`, or else the nearest to `recommended_code` |
| `crystal_runs_out_on` | The first day when cancelling the offset takes more than the range has. That's from today on if the device is marked, and otherwise from `predicted_for` on, since it may be aging into its range |

For those last six, a day's offset is the curve's value, rounded as the prediction is, and a device that's
installed tomorrow takes that as today. They look ahead 7,305 days, or to `predicted_for` if that's later,
and count anything beyond as never. A field is null for never, or if something that it needs is missing.
The sheet ends with all of them but the error.

## Limits

- A measurement on the day of a trim never casts doubt on that trim. Even if it has another `trim_code`, the
  trim's code stays current, so put the right one. If it has the trim's code, it can still make the device `out`.
- A trim that's dated tomorrow hides today's, so delete a mistaken one.
- `!=` matches nulls, so `lasting_code != current_code` also finds devices that lack either or both.
- Pages can miss a device that changes between them, so plan a round from the sheet.
- Serials sort by the database's collation, but filters compare their bytes. So `serial < "a"` needn't give
  the devices that are listed before `a`.
- Stop older releases before upgrading, since their writes leave the trim fields stale until the next refit.

## The curve

A device's span is its greatest measured age less its least. If that's at least a tenth of the greatest
age, the curve is fitted by least squares. Readings that are closer together, or all of one age, can't
tell aging from noise, so their curve is flat. Its rate is 0, and its initial offset is the mean of all
the measurements, each with its trim taken out. The advice follows from either curve in the same way,
so a device with a flat one can still be marked.

That rule has two limits:
- A flat curve leaves out real aging, until the device has readings that are far enough apart.
- A span that only just passes can still magnify noise. Readings at 1,620 and 1,800 days that differ by
  20 ppb predict 35 ppb more a year on. It's worse on a young crystal: at 9 and 10 days, they predict
  741 ppb more.

## What's proved, and what's tested

The proofs are about the fitted curve, and not the real crystal. "Within tolerance" means by the curve,
except where they speak of readings. They also stop at the floating point. That a long enough span gets the
least-squares curve, a curve's value at an age, its rounding, and that it's never too large, are only tested.

**Proved,** of every forecast that's worked out:
- A measured device gets a code between its lowest and highest. No other code in that range cancels
  the predicted offset better, and a tie goes to the smaller magnitude.
- It's marked as needing a new crystal exactly when the correction is beyond the range, and its code
  is then the nearer end. Otherwise the code leaves it at most half a step off.
- If the range has code 0, the recommended code is never worse than that.
- Its headroom is the distance to the nearer end, and its drift is the size of its predicted offset.
- Its count and last visit are those of its measurements. The next visit is an interval after the
  last, or after the installation, and the prediction is for that day or today, whichever is later.
- The fit is given each measurement once, less the correction of its `trim_code`. So setting the
  recommended code and logging what's then measured doesn't make a steady crystal seem to move.
- If its ages span less than a tenth of the greatest, its aging rate is 0, and its initial offset is
  the mean of all of those measurements.
- If its logged codes are in range, working it out can only panic on a date past the year 9999, or a
  curve too large to save.
- It's the same whatever the tolerance, and it's worked out without the trims.

**Proved,** of the six fields on a device's trim:
- The current code, today's error and the state are as the table above says. They and the other three
  come from the same curve as the prediction, over the look-ahead that's given below that table.
- A device whose latest readings average out of tolerance is `out`, and its `retrim_on` is today. Any other's
  current code isn't within tolerance on `retrim_on`.
- The range isn't enough on `crystal_runs_out_on`. If the device isn't marked, that's after `predicted_for`.
- The lasting code is in range and within tolerance today. A device with a curve and a tolerance only
  lacks one if no code is.
- A device has the lasting code that it would have with no trim recorded, except that a `good` one may
  have its current code instead.
- An overdue device is never `due`.

The next three are proved for a curve whose rounded offsets only rise or only fall. That all curves do is
only tested.
- The current code is within tolerance on every day from today until `retrim_on`. The range is enough on
  every day until `crystal_runs_out_on`, from today if the device is marked, and otherwise from
  `predicted_for`. If one is null for never, that holds to the end of the look-ahead.
- Over the look-ahead, no code in range stays within tolerance longer than the lasting code. If a
  `good` device's current code stays as long, it's the lasting code. Otherwise, none that stays as long is
  nearer the recommended one.
- A `good` device is within tolerance today, and on every day before its next visit is due. It may be out
  on the day of that visit, or as soon as tomorrow if the visit is overdue.

**Proved,** of the calls that the server makes:
- Devices, measurements and trims are only written by the functions that src/main.stet lists, whatever route
  or job is added.
- Adding or removing a measurement is followed by a refit of that device. One that's added is inserted
  once, as it was sent, and the advice that comes back is that refit's.
- Putting or deleting a trim is followed by a refit of that device. One that's put is inserted as it was
  given, and the device that comes back is that refit's. That it replaces one of the same age is only tested.
- A measurement is only stored if it was read from a request that gave its `trim_code`, as a code or
  `null`. That the JSON reader tells a null from a missing field is only tested.
- A change of settings saves the patched settings, with a new forecast.
- The nightly job saves a forecast for each device that it's given, unless it fails, and only then puts
  off the next refit. That it's given them all, and that the next is at midnight, are only tested.
- The forecast and the six fields that are saved are worked out from the settings that are saved with
  them, and from the measurements and trims that were just fetched for that one device.
- A measurement or a trim is only saved, and settings are only changed, if their codes are in range.
- A device is only added with a serial, or given another, if that passes the check for white space and control
  characters. That the check knows those characters, and that other serials are accepted, are only tested.
- A page of devices, its total and the sheet are asked of the rows of the caller's site.
- No route builds a search without waiting for a turn. That each site has just two is only tested.

These proofs stop at the SQL, since they don't know which rows a statement reaches. That sign-in finds
the right site, and that src/access.stet's rows are just that site's or that device's, are only tested.
It's also only tested that each route passes on the device, settings or trim that the request gave, and
replies with the result.

**Checked at run time:** the ranges of all inputs, and by the database, whoever writes to it:
- A device's code is in range and nearest, with ties as above, and its mark, headroom and drift agree
  with its settings and predicted offset. It has all of those figures, or no measurements and none.
- Its next visit is an interval after its last, and its prediction isn't for an earlier day.
- Its count and last visit agree with its saved measurements, whose codes are all in its range.
- Its trims' codes are in its range, and it has at most one trim of each age.

The database doesn't check the curve or the predicted offset against the measurements, or the six fields
on a device's trim.

**Only tested,** besides what's named above:
- That nothing which a site is sent depends on another site's devices. Two scenes are each played in
  two worlds, and every route has to answer alike in both, including totals, order, `next`, refusals,
  the sheet and a reused `Idempotency-Key`. How long a reply takes isn't compared.
- That what's shown agrees with a plain model after any series of changes, and that nothing is lost
  when several technicians write at once.
- That two readings never predict a change of over seven times their difference, at twice the later age.
- That a trim in the future is refused, and that working out the six fields doesn't panic.
- Searches on every field that a device shows, pages, and the sheet's cells.
- That a misspelt state is refused, anywhere in a filter, and so is a parameter that a search doesn't take.
- That every device is refitted each midnight, even while others' refits fail.

test/large_site.py runs the built server with 100,000 devices at one site, 10,000 measurements of one
device, 3,000 refits that fail, and a flood of slow searches while another site works.
test/largest_device.py gives one device 36,526 trims, 10,000 measurements and 2^32 codes.
test/waiting_searches.py has searches wait too long for their turn, or until their technician is removed.
