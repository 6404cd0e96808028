import ./words { spell }

expect trouble(Unreadable { at: 3, cause: :need(:adjective) }, spell("THEY ARE VERY SOCKS"))
  == "After VERY, she expects a describing word."
