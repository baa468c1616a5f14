# Timetables under engineering work

A railway timetable service on Postgres. SPEC.md says what it's for.
