# Notes

## Open questions for the owner

- Should an older reading with the current code make a device `out`, if every reading of the greatest age has
  another code? The ticket's "measurements of the greatest age whose `trim_code` is its current code" can be
  read either way. It doesn't here (rule 17), since a crystal may have aged into a code that once didn't suit it.

## What must always hold

1. A recommended code is a whole number between the device's lowest and highest codes.
2. No other code in that range cancels the predicted offset better, and of two that do equally well,
   the one of smaller magnitude is recommended.
3. A device is marked as needing a new crystal exactly when the correction that it needs is beyond
   its range, and its code is then the nearer end.
4. A device's curve comes from all of its own measurements, and from no others.
5. Nobody sees, counts, exports or changes another site's devices, and no reply depends on them.
6. A recommendation, and the six fields on how long a trim lasts, follow each change to the device, its
   measurements or its trims at once, and are worked out again every night.
7. A saved device's code, mark, headroom, drift, count and visit dates agree with its settings, its
   predicted offset and its measurements, and each logged `trim_code` and recorded trim is in its range.
8. One site's searches and sheets, however slow, leave database connections for the other sites.
9. A device whose ages span less than a tenth of the greatest has an aging rate of 0, and its curve
   still comes from all of its own measurements.
10. No new measurement is stored unless its sender said what trim was set, or that none was.
11. By its curve, a device is within tolerance on every day from today until its `retrim_on`, and isn't
    on that day. Rule 17 is the one exception.
12. No code in a device's range stays within tolerance longer than its `lasting_code`. Codes that last
    to the end of the look-ahead count as lasting equally long. That holds for `good` devices too.
13. Trims and tolerances never change a device's curve, visit dates, recommended code or mark.
14. A lasting code is in its device's range, and within tolerance today.
15. A `good` device's lasting code is its current code, if no other code lasts longer (rule 12). Every
    other device has the lasting code that it would have with no trim recorded.
16. An overdue device is never `due`, since its visit date already puts it at the top of the sheet.
17. A device whose latest readings with its current code average out of tolerance is `out`, and its
    `retrim_on` is today. Those are the ones of its greatest measured age, counting a null code as 0.
18. A device is marked exactly when it's beyond its range on `predicted_for`, and one that isn't marked
    never runs out on or before that day.
19. No device is added with, or renamed to, a serial that begins or ends with Unicode white space, or has a
    control character. One that's already saved with such a serial works as any other does.

## Other rules

- A technician belongs to one site. The admin manages sites and technicians, and gets 403 for devices.
  The admin is trusted to hand out any site's tokens.
- A site's devices and writes have no cap.
- A serial is unique within its site. Another site's device gets 404, as if it didn't exist.
- A patch that repeats a device's own serial isn't renaming it, so rule 19 doesn't refuse it.
- A code's correction is the code times the step, and is added to the offset, so a crystal that runs
  fast gets a negative code. For a part whose register counts the other way, enter its codes negated.
- The next visit is an interval after the last, or after the installation if there's been none. An
  overdue device is predicted for today.
- Offsets, steps and tolerances have at most three decimal places, and more are refused.
- The code is chosen for the prediction that's shown, which is rounded to three places. With a step of
  10, a prediction of 5.0003 counts as a tie, and gets code 0.
- An offset, or the correction at either end of a trim, is at most 1,000,000,000 ppb in size. Codes
  fit in 32 bits with a sign. Ages and intervals are whole days, up to a century.
- Dates are in UTC. An installation, a measurement or a trim may be dated tomorrow, for sites to the
  east, but no later. A trim that's dated tomorrow is the current one at once.
- A measurement that leaves out `trim_code` gets 400 before its device is looked up, as for any other
  missing field. One that was saved without a code counts as having no correction, as a null does, and
  a reply leaves the field out for both.
- A trim's age and code are refused with the same status and `code` as a measurement's. So putting one at
  an age that isn't a whole number from 0 to 36,525 gets 400, before its device is looked up. Deleting
  one at such an age gets 404.
- A change of settings that would put the code of a measurement or a trim out of range, or its age in
  the future, gets 409.
- A changed step counts as a correction, so it also applies to the codes that were logged or recorded before.
- A device may have 10,000 measurements, and several of one age, which all count equally.
- A device with no measurements has null for its last visit, curve, prediction, code and headroom.
  Nulls sort last in either direction, and ties go by serial.
- A day's offset comes from the fitted curve, and not from the rounded initial offset and rate that are shown.
- The mean of the latest readings is compared with the tolerance exactly, without rounding.
- Ages that are all 0 count as flat for want of a span. A long span whose rate comes out as 0 doesn't.
- If a search has several parameters that it doesn't take, the first is named. Other routes ignore unknown ones.
- A filter's `not in` checks its states as `in` does.
- Each copy of the server runs two of a site's searches or sheets at a time. The others wait their
  turn, and get 429 after 15 seconds. That suits the default of 16 connections, or a larger `SQL_POOL`.
- Deleting a device deletes its measurements and trims. When a crystal is replaced, delete the device and
  add it again, so that the old crystal's measurements stay out of the new curve.
- The nightly refit begins at midnight UTC. If no server is running then, it begins when one starts.
- A forecast that an earlier release saved stays until the device's next refit, that night at the latest.
  So do the six fields on its trim. If that release had no trims, its `trim_state` is `unknown` until then,
  and the other five are null.
- A device whose refit fails keeps its last forecast, is logged, and is tried again until it succeeds.
  It holds up no others.
