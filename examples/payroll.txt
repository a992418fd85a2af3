# A payroll bureau's systems, and a morning's changes to its employees.
system ledger    presumes-abort
system bank      presumes-abort
system pensions  presumes-commit
system tax-codes read-only

change hire-ada    ledger pensions tax-codes
change pay-bo      ledger bank
change enroll-cy   pensions tax-codes
change retire-di   ledger bank pensions
change check-eve   tax-codes

refuse retire-di bank
