# Reviews

## 2027-01-07, of e089903: no bug found

Tried on the built server, with Postgres:
- 2,700 random devices against a separate model that tries every code on every day. Their fields, sort
  orders, pages and sheets agreed, but for 0.001 ppb of rounding.
- Odd dates, serials, JSON, paths and filters, the extreme offsets and codes, and every route as another
  site, the admin and a stranger.
- 64 writers on one device, the same serial or `Idempotency-Key` 32 times at once, and a delete among puts.
- Two copies on one database, killed three times during 1,500 measurements and a night's refits. Each
  measurement was saved once, and every device was refitted.
- A device with 9,000 measurements and 36,526 trims, a sheet of 100,000 devices, and a flood of slow searches.

### For the owner to decide

These follow the rules as they're written, but could hurt a user. Measurements are (age, offset,
`trim_code`). Each device has a step of 10 and codes -128 to 127. "The example" is README.md's device:
99 days old, with an interval of 900 and the measurements (9, 50, null) and (99, 20, -5).

1. **A `good` device can still be retrimmed for nothing,** which the ticket asked to end. This is NOTES.md's
   open question. With a tolerance of 50 and -5 set, the example is `good` and its lasting code is -9.
   It also comes about with no change but time. With a tolerance of 12, set the example to its own lasting
   code, -8. At 251 days old it's still `good`, with the same measurements, but its lasting code is -9.
2. **A device that was measured out of tolerance today can be `good`,** since the state goes by the curve.
   At 1,000 days old, with an interval of 300, a tolerance of 100 and -8 put at 700, log (9, 50, null),
   (99, 70, null), (400, 82, null), (700, 87, null) and (1000, 150, -8). It's running 150 ppb off, but
   it's `good`, its error is 64.594, and its `retrim_on` is over eight years away.
3. **The span rule can hide a crystal that's about to run out, or condemn a sound one.** At 3,650 days old,
   with an interval of 365, (3300, 1100, null) and (3650, 1270, null) give a flat curve, a prediction of
   1,185 and no mark. With 3285 for the first age, it's marked, and runs out in 23 days. At 10 days old,
   (9, 600, null) and (10, 620, null) predict 1,361.095, and it's marked.
4. **A measurement on the day of a trim never casts doubt on it.** With a tolerance of 12, put -8 at 99 on
   the example, and then log (99, 70, 0). It's still `good`, with a current code of -8.
5. **An overdue device is `good` until the day that it's `out`** (rule 16, which the owner chose). At 315
   days old, with an interval of 30, a tolerance of 50 and -3 set, the example is `good`, and runs out tomorrow.
6. **The sheet's `'` can't always be stripped to get the serial back.** The serials `'abc` and `abc` then
   come out alike, and `a;-b` is written `a;'-b`. Also, `12345` gets no mark, though README.md says that
   a serial with a digit does.
7. **Two searches give too much, with no warning.** `lasting_code != current_code` matches devices that have
   neither, and a misspelt `filtr=` is ignored, so every device is listed.

## 2027-01-07, of 7ab5f3d: no bug found

A second look at the same code, where the review above didn't go. Tried on the built server, with Postgres:
- 3,000 random nested filters and sort orders against a separate model, through pages, totals and the sheet.
  Also pages of one device, with serials of 100 emoji, quotes or control characters, sorted by every field at once.
- Upgrades from d3111e8 and 41cd0a8 with 150 devices each, the old copy still serving, and going back.
- The server's database connections cut about 40 times during 3,000 retried measurements and 94 sheets of
  100,000 devices. Each measurement was saved once, and each sheet was whole or got 503.
- A night's refits of 100,000 devices with a million measurements, while trims were put and sheets fetched.
  It took under five minutes, and lost no trim.
- Stalled and dropped downloads, half-sent bodies, and 200 writers on a device with 9,000 measurements and
  9,000 trims. Other requests were still answered at once.
- A database with another time zone and date style, and `Idempotency-Key` across new tokens, deletes and upgrades.

Not tried: a real midnight. The refits were started by moving `refit_at` back.

### For the owner to decide

These also follow the rules as they're written. "The example" is as above, with a tolerance of 50.

8. **A crystal that's aging into its range is shown as running out today.** At 99 days old, with an interval
   of 900 and a tolerance of 50, log (9, 1400, null) and (99, 1300, null). It isn't marked, its recommended code
   is -120, and its lasting code of -125 is within tolerance. Yet `crystal_runs_out_on` is today, so README.md
   has the technician take a new crystal.
9. **A trim that's dated tomorrow by mistake hides today's.** On the example, put -8 at 100, and then 3 at 99.
   The second put succeeds, but the device stays `good` with -8, though 3 leaves it 100 ppb off. That lasts
   until the first is deleted or replaced, or a later measurement or trim has another code.
10. **A release from before trims can leave a device wrongly `good`.** It still starts on today's database, and
    its writes don't update the six trim fields. Put -8 on the example, and log (100, 900, -8) through a copy
    of 41cd0a8. Today's server shows the new prediction of 1,002.061 beside `good` and an error of -10. Its next
    refit gives `out` and 444.948. That matters during an upgrade, or after going back and then forward.
11. **Paging can miss the worst device.** A, B and C have one reading each, of 30, 20 and 10. Fetch one by
    `-predicted_drift_ppb`, log 5,000 on C, and fetch the rest. The pages have just A and B, with a `total` of 3.
12. **A misspelt state matches nothing, with no warning.** `trim_state = "Due"` and `trim_state = "overdue"` get
    200 and an empty list, which looks like a round with nothing to do.
13. **One device can be entered several times.** `A-1`, `a-1` and `A-1 ` with a space are three serials, so its
    measurements can be split among three curves. A serial of just a space is accepted too.
14. **Serials sort by the database's collation, but filters compare their bytes.** With the column set to
    `en-x-icu`, the order is a, A, b, B, yet `serial < "a"` gives A and B. So a site that's split into ranges of
    serials gets other devices than its list suggests.
