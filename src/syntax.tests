// Where the variable that a function returns lives. The function is found by its name.
fn returned_scope(source: Str, function: Str) -> Scope? {
  module = Parser.parse(source)
  code = try module.codes.first_where(code => code.name == function)
  :give_back(:variable(variable)) = try code.body.last() else return none
  variable.scope
}

test "symtable says where each name lives" {
  expect returned_scope("def f(x): return x", "f") == :enclosing(0)
  expect returned_scope("def f(): return x", "f") == :global
  expect returned_scope("def f():\n global x\n x = 1\n return x", "f") == :global
  expect returned_scope("def f(x):\n def g():\n  nonlocal x\n  x = 1\n  return x", "g")
    == :enclosing(1)
  expect returned_scope("def f(x): return lambda: x", "<lambda>") == :enclosing(1)
  expect returned_scope("class A:\n def f(self):\n  __x = 1\n  return __x", "f") == :enclosing(0)
}

test "a method doesn't see its class's names, and a comprehension's don't leak" {
  expect returned_scope("class A:\n x = 1\n def f(self): return x", "f") == :global
  expect returned_scope("def f():\n [x for x in y]\n return x", "f") == :global
}

test "imports are listed wherever they are" {
  module = Parser.parse("import a.b\ndef f():\n  from ..c import d")
  expect module.imports == [
    Import { module: "a.b", level: 0, takes: :top },
    Import { module: "c", level: 2, takes: :member("d") },
  ]
}

test "code that isn't Python is refused with its line" {
  expect Parser.parse("x = 1\nprint 'a'") fails Invalid { line: 2, .. }
  expect Parser.parse("def f():\n  nonlocal x") fails Invalid { line: 2, .. }
  expect Parser.parse([0xff, 0]) fails Invalid { .. }
  expect Parser.parse("x = " + "-".repeat(5000) + "1") fails Invalid { .. }
}

const every_construct = `
  import a; from b import *
  DEBUG: bool = True
  @wrap(1)
  async def f(a, /, b=1, *c, d, e=2, **g):
      async with a as (x, *y), b:
          async for z in await c: yield z
      del a[0], b
      assert a or b and not c, "why"
  class A(B, metaclass=M):
      size: int
      def g(self): yield from super().g(*a, k=1, **b)
  match a:
      case 1 | 2 if b: pass
      case {"k": [x, *y], **z}: pass
      case _: raise
  while (n := a[1:2, ::3]) is not None:
      try: a.b += -1 if f"{a!r:>{n}}" else {**b, 1: {2}}
      except* (E, F) as e: pass
      else: continue
      finally: break
  x = (i for i in a if i for j in i), {k: v for k, v in a}, "\ud800", 1e3, 2**70, b"", ...
  `

test "every construct of the language is read" {
  expect Parser.parse(every_construct).codes.map(code => code.kind)
    == [:generator, :generator, :class, :generator, :module]
}

test "so is code that parses, but that Python won't compile" {
  expect Parser.parse(
    "x = 1\n{each("break", "continue", "yield 1", "return", "class A: yield")}"
  ) fails Invalid { line: 2, .. }
  expect Parser.parse("await main()").codes.size == 1  // An exported notebook may have this.
}
