import system { FakeLog, FakeStdout }

test "the log scrolls around what the student types, and the field is painted when they finish" {
  var stdout = FakeStdout.new()
  code = with Console = edit stdout, Log = FakeLog.new() { main() }
  expect code == 0
  printed = stdout.out.utf8_lossy()
  expect printed.contains("The clock ticks: 7 bytes\n")
  expect printed.ends_with("""
    The log scrolls: 26 bytes
      |== JOB LOG ===================== 09:01 =|
      |STEP 1 COMPILE ended with code 0        |
      |STEP 2 LINK ended with code 4           |
      |STEP 3 RUN read 1,204 records           |
      |JOB 41 PAYROLL ended normally           |
      |===> submit payro                       |
      The cursor is at row 5, column 17.
    The student finishes: 24 bytes
      |== JOB LOG ===================== 09:01 =|
      |STEP 1 COMPILE ended with code 0        |
      |STEP 2 LINK ended with code 4           |
      |STEP 3 RUN read 1,204 records           |
      |JOB 41 PAYROLL ended normally           |
      |===> print output of 41                 |
      The cursor is at row 5, column 5.

    """)
}
