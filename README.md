# Why Payroll Moved

A full-screen terminal program that explains the difference between two weekly pay runs.
