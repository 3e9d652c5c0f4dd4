# Reviews

## 2027-01-07, of e089903: no bug found

Tried on the built server, with Postgres:
- 2,700 random devices against a separate model that tries every code on every day. Their fields, sort
  orders, pages and sheets agreed, but for 0.001 ppb of rounding.
- Odd dates, serials, JSON, paths and filters, the extreme offsets and codes, and every route as another
  site, the admin and a stranger.
- 64 writers on one device, the same serial or `Idempotency-Key` 32 times at once, and a delete among puts.
- Two copies on one database, killed three times during 1,500 measurements and a night's refits. Each
  measurement was saved once, and every device was refitted.
- A device with 9,000 measurements and 36,526 trims, a sheet of 100,000 devices, and a flood of slow searches.

### For the owner to decide

These follow the rules as they're written, but could hurt a user. Measurements are (age, offset,
`trim_code`). Each device has a step of 10 and codes -128 to 127. "The example" is README.md's device:
99 days old, with an interval of 900 and the measurements (9, 50, null) and (99, 20, -5).

1. **A `good` device can still be retrimmed for nothing,** which the ticket asked to end. This is NOTES.md's
   open question. With a tolerance of 50 and -5 set, the example is `good` and its lasting code is -9.
   It also comes about with no change but time. With a tolerance of 12, set the example to its own lasting
   code, -8. At 251 days old it's still `good`, with the same measurements, but its lasting code is -9.
2. **A device that was measured out of tolerance today can be `good`,** since the state goes by the curve.
   At 1,000 days old, with an interval of 300, a tolerance of 100 and -8 put at 700, log (9, 50, null),
   (99, 70, null), (400, 82, null), (700, 87, null) and (1000, 150, -8). It's running 150 ppb off, but
   it's `good`, its error is 64.594, and its `retrim_on` is over eight years away.
3. **The span rule can hide a crystal that's about to run out, or condemn a sound one.** At 3,650 days old,
   with an interval of 365, (3300, 1100, null) and (3650, 1270, null) give a flat curve, a prediction of
   1,185 and no mark. With 3285 for the first age, it's marked, and runs out in 23 days. At 10 days old,
   (9, 600, null) and (10, 620, null) predict 1,361.095, and it's marked.
4. **A measurement on the day of a trim never casts doubt on it.** With a tolerance of 12, put -8 at 99 on
   the example, and then log (99, 70, 0). It's still `good`, with a current code of -8.
5. **An overdue device is `good` until the day that it's `out`** (rule 16, which the owner chose). At 315
   days old, with an interval of 30, a tolerance of 50 and -3 set, the example is `good`, and runs out tomorrow.
6. **The sheet's `'` can't always be stripped to get the serial back.** The serials `'abc` and `abc` then
   come out alike, and `a;-b` is written `a;'-b`. Also, `12345` gets no mark, though README.md says that
   a serial with a digit does.
7. **Two searches give too much, with no warning.** `lasting_code != current_code` matches devices that have
   neither, and a misspelt `filtr=` is ignored, so every device is listed.
