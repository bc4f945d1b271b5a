// The fake machine that tests run on is in machine.fakes, which needs a module beside it.
