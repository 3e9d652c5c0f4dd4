# Notes

## What must always hold

1. A recommended code is a whole number between the device's lowest and highest codes. No other code in
   that range cancels the predicted offset better, and a tie goes to the code of smaller magnitude.
2. A device is marked as needing a new crystal exactly when the correction that it needs on
   `predicted_for` is beyond its range, and its recommended code is then the nearer end. One that isn't
   marked never runs out on or before that day.
3. A device's curve comes from all of its own measurements, and from no others. If their ages span less
   than a tenth of the greatest, its aging rate is 0.
4. Trims and tolerances never change a device's curve, visit dates, recommended code or mark.
5. A device whose latest readings average out of tolerance is `out`, and its `retrim_on` is today. To find
   those readings, take its greatest measured age first, and then the ones with its current code, counting
   null as 0. Any other device is, by its curve, within tolerance on every day from today until its
   `retrim_on`, and isn't on that day.
6. A lasting code is in its device's range and within tolerance today, and no code in that range stays so
   longer, up to the end of the look-ahead. A `good` device's is its current code, if that lasts as long.
   Every other device has the lasting code that it would have with no trim recorded.
7. An overdue device is never `due`, since its visit date already puts it at the top of the sheet.
8. All that's worked out for a device follows each change to the device, its measurements or its trims at
   once, and is worked out again every night.
9. A saved device's recommended code, mark, headroom, drift, count and visit dates agree with its settings,
   its predicted offset and its measurements. The codes of its measurements and trims are in its range.
10. No new measurement is stored unless its sender said what code was set, or that none was.
11. No device is added with, or renamed to, a serial that begins or ends with Unicode white space, or has a
    control character.
12. Nobody sees, counts, exports or changes another site's devices, and no reply depends on them.
13. One site's searches and sheets, however slow, leave database connections for the other sites.

## Other rules

Sites and devices:
- A technician belongs to one site. The admin is trusted to hand out any site's tokens, and gets 403 for devices.
- A site's devices and writes have no cap.
- A serial is unique within its site. Another site's device gets 404, as if it didn't exist.
- A device that was saved with a serial that rule 11 refuses still works, and a patch may repeat that serial.
- A change of settings that would put the code of a measurement or a trim out of range, or its age in
  the future, gets 409.
- A changed step counts as a correction, so it also applies to the codes that were logged or recorded before.
- Deleting a device deletes its measurements and trims. When a crystal is replaced, delete the device and
  add it again, so that the old crystal's measurements stay out of the new curve.

Numbers and dates:
- For a part whose register counts the other way, so that a higher code slows it, enter its codes negated.
- Offsets, steps and tolerances have at most three decimal places, and more are refused.
- An offset, or the correction at either end of a range, is at most 1,000,000,000 ppb in size. Codes
  fit in 32 bits with a sign. Ages and intervals are whole days, up to a century.
- Dates are in UTC. An installation, a measurement or a trim may be dated tomorrow, for sites to the
  east, but no later.

Measurements and trims:
- A device may have 10,000 measurements, and several of one age, which all count equally.
- A measurement that leaves out `trim_code` gets its 400 before its device is looked up. One that was saved
  without a code counts as having a null, and a reply leaves the field out for both.
- A trim's age and code are refused with the same status and `code` as a measurement's. So putting one at
  an age that isn't a whole number from 0 to 36,525 gets 400, before its device is looked up. Deleting
  one at such an age gets 404.

What's worked out:
- A device with no measurements has null for its last visit, curve, prediction, recommended code and headroom.
- The recommended code is chosen for the prediction that's shown, which is rounded to three places. With a
  step of 10, a prediction of 5.0003 counts as a tie, and gets code 0.
- A day's offset comes from the fitted curve, and not from the rounded initial offset and rate that are shown.
- The mean of the latest readings is compared with the tolerance exactly, without rounding.
- A long span whose rate comes out as 0 isn't flat for want of a span, so its device can be `good`.

Searches:
- Nulls sort last in either direction, and ties go by serial.
- If a search has several parameters that it doesn't take, the first is named.
- Each copy of the server runs two of a site's searches or sheets at a time. The others wait their
  turn, and get 429 after 15 seconds. That suits the default of 16 connections, or a larger `SQL_POOL`.

Refits:
- The nightly refit begins at midnight UTC. If no server is running then, it begins when one starts.
- A device whose refit fails keeps its last forecast, is logged, and is tried again until it succeeds.
  It holds up no others.
- What an earlier release worked out for a device stays until its next refit, that night at the latest. If
  that release had no trims, its `trim_state` is `unknown` until then, and the other trim fields are null.
