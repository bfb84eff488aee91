// A Python module, reduced to what the tracer needs. syntax.py builds it with ast and symtable.

// A node's number is unique in its module. Calls, tests, loops and sets have their code as text.
pub data Spot { node: Size, line: Size, text: Text }

// A number that doesn't fit an Int, a float or bytes is `other`, and is told apart by its text.
pub type Constant = nothing | truth(Bool) | integer(Int) | text(Text) | other(Text)

// A variable lives in the module, or so many functions out from the one that names it.
pub type Scope = global | enclosing(Size)
pub data Variable { name: Text, scope: Scope }

pub type Expression =
  | constant(Constant)
  | variable(Variable)
  | attribute(Spot, Expression, Text)
  | index(Spot, Expression, Expression)
  | slice(Spot, Expression, bounds: List<Expression>, is_whole: Bool)  // as `[:]` and `[::-1]` are
  | call(Spot, Expression, List<Argument>)
  | operation(Spot, Operator, List<Operand>)
  | choice(Test, Expression, Expression)
  | collection(Spot, Shape, List<Argument>)
  | comprehension(Spot, Shape, List<Statement>)  // its statements end in a `collect`
  | function(Spot, code: Size, defaults: List<(Text, Expression)>)
  | class(Spot, code: Size, bases: List<Expression>)
  | decorate(Spot, decorator: Expression, Expression)
  | bind(Variable, Expression)
  | yield(Spot, Expression)
  | await(Spot, Expression)

// A `scalar` operator, such as a comparison or an f-string, never gives a collection. A
// `repetition` is a product or a slice, which gives a list no items that it didn't have.
// `merging` is `|=`.
pub type Operator = arithmetic | repetition | in_place | merging | scalar

// Once it has been evaluated, Python may call a special method of what's to its left, such as
// __add__, and one of its own, such as __radd__ or __neg__.
pub data Operand { value: Expression, left_method: Text?, own_method: Text? }

pub type Shape = sequence | mapping | set

// An argument of a call, or an entry of a collection.
pub type Argument =
  | plain(Expression)
  | keyed(key: Expression, Expression)
  | spread(Expression)        // *values
  | spread_keyed(Expression)  // **values

pub type Test =
  | holds(Spot, Expression)
  | equals(Spot, Expression, Constant, method: Text?)  // `is` calls no method
  | is_instance(Spot, Expression, classes: Expression)
  | negated(Test)
  | both(Spot, Test, Test)

pub type Target =
  | variable(Variable)
  | attribute(Spot, Expression, Text)
  | index(Spot, Expression, Expression)
  | unpack(Spot, List<Target>, starred: Size?)

// allow(deep-input): Python's recursion limit keeps the tree to a few hundred levels.
pub type Statement =
  | evaluate(Expression)
  | assign(List<Target>, Expression)
  | switch(Variable)               // a module's NAME = True or False, which its user may edit
  | load(Spot, Import, Variable?)  // there's no variable for `import *`
  | branch(Test, List<Statement>, List<Statement>)
  | for_each(Spot, Target, Expression, body: List<Statement>, otherwise: List<Statement>)
  | repeat_while(Spot, Test, body: List<Statement>, otherwise: List<Statement>)
  | attempt(
    Spot,
    body: List<Statement>,
    List<Handler>,
    otherwise: List<Statement>,
    last: List<Statement>,
  )
  | manage(Spot, Expression, Target?, List<Statement>)
  | collect(Argument)
  | give_back(Expression)
  | throw(may_stop: Bool)  // it may be the exception that ends an iterator
  | leave_loop
  | next_turn

pub data Handler { catches: List<Text>, body: List<Statement> }

// `import a.b` loads a.b and takes the `top`, `import a.b as c` takes the `whole`, and
// `from .a import b` has level 1 and takes a `member`.
pub data Import { module: Text, level: Size, takes: Takes }
pub type Takes = top | whole | member(Text) | everything

// None means that a relative import climbs out of the package that it's in.
pub fn Import.absolute_name(self, package: Str) -> Text? {
  if @level == 0 { return @module }
  parts = package.split('.').filter(part => not part.is_empty())
  kept = try Size.of(parts.size - (@level - 1))
  dotted(parts[..kept].join("."), @module)
}

pub fn dotted(outer: Str, inner: Str) -> Text {
  if outer.is_empty() or inner.is_empty() { "{outer}{inner}" } else { "{outer}.{inner}" }
}

pub type ParameterKind = positional | keyword | rest | rest_keyed
pub data Parameter { name: Text, kind: ParameterKind }

// The body of a function, a lambda, a class or the module.
pub data Code {
  name: Text,
  line: Size,
  parameters: List<Parameter>,  // for a class, its annotated fields
  body: List<Statement>,
  kind: CodeKind,
  may_swallow: Bool,    // it may stop an exception, as a `with`'s manager or as that one's __exit__
  hashes_fields: Bool,  // it's a dataclass whose hash is that of its fields
}

pub type CodeKind = module | class | function | generator | coroutine

// The module's own body is the last code.
pub data Module {
  codes: List<Code>,
  imports: List<Import>,
  path_change: Size?,    // the first line that changes sys.path
  exports: List<Text>?,  // what `__all__` may add to the module's names, if that's all written out
}

pub data Invalid { line: Size, message: Text }

pub port Parser {
  parse(source: [u8]) readonly -> Module fails Invalid
}
