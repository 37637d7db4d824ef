; Each core counts its takings, and adds them to the bank's balance under a lock. The last one to
; finish audits the balance. The lock has a bug, which seldom matters.

lock = 0
balance = 1
finished = 2
tills = 4       ; a word for each core
ticks = 8       ; a word for each core

  core r1
  move r2, 1
  enable on_tick

  mul r3, r1, 100
  add r3, r3, 850           ; The cores have 850, 950, 1050 and 1150 coins.
count:
  load r4, r1 + tills
  add r4, r4, 1
  store r4, r1 + tills
  jump_lt r4, r3, count

acquire:
  load r5, lock             ; The bug: another core can take the lock between this load and the
  jump_ne r5, r0, acquire   ; store. One "swap r5, r2, lock" should do both.
  store r2, lock

  load r6, balance
  add r6, r6, r4
  store r6, balance
  store r0, lock

  fetch_add r7, r2, finished
  move r8, 3
  jump_ne r7, r8, done
  load r6, balance
  move r8, 4000
  jump_eq r6, r8, done
  trap r6
done:
  halt

on_tick:
  fetch_add r0, r2, r1 + ticks
  resume
