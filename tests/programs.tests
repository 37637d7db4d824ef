// Programs that several test files share.
import racereplay { Program, assemble }

pub fn program(source: Str, memory_size: Size = 8) -> Program {
  Program(assemble(source), List.filled(memory_size, u32(0)))
}

// Each core adds 1 to word 0 ten times, with no lock, so updates get lost.
pub fn racy_counter() -> Program {
  program("""
      move r2, 10
    again:
      load r1, 0
      add r1, r1, 1
      store r1, 0
      sub r2, r2, 1
      jump_ne r2, r0, again
      halt
    """)
}
