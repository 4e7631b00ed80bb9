// Follows a line's objects, lists and strings, to tell which field's object a key is in.
part of fields

// A bracket or a quote that's still open. `owner` is the position of the field that has it as its
// value, or in its list, if that field's key is quoted.
type Scope { kind: ScopeKind, owner: Size? }
type ScopeKind = object(has_quoted_key: Bool) | list | string

// A value that starts at this token.
type Value { start: Int, owner: Size? }

// Outside an object or a list, and inside a string, the text is prose. There a quote or a bracket
// may be a stray one, so it opens nothing unless it starts a field's value.
type Nesting {
  scopes: List<Scope> = [],
  strings: List<(Symbol, Size)> = [],  // Each open string's quote, and its position in `scopes`.
  value: Value? = none,
}

// Takes in the field that has this sign and position. Returns the owner of the object that it's in.
fn Nesting.add_field(edit self, syntax: Syntax, sign: Int, position: Size) -> Size? {
  is_quoted = syntax.symbol(sign - 1) is some(:quote(_))
  is_arrow = syntax.symbol(sign + 1) is some(:punctuation('>'))  // "user" => {
  @value = Value {
    start: if is_arrow { sign + 2 } else { sign + 1 },
    owner: if is_quoted { position } else { none },
  }

  edit scope = @scopes.last() else return none
  :object(has_quoted_key) = scope.kind else return none
  if is_quoted {
    scope.kind = :object(has_quoted_key: true)
    return scope.owner
  }

  // Among quoted keys, a bare one is part of a value, as in "team": <Team x, id=12>.
  is_member = not has_quoted_key and syntax.symbol(sign - 2) is some(:punctuation('{' | ','))
  if is_member { scope.owner } else { none }
}

fn Nesting.add_token(edit self, syntax: Syntax, at: Int) {
  symbol = syntax.tokens[at].symbol
  is_prose = @scopes.last()?.kind is none | some(:string)
  match symbol {
    :quote(_) if not syntax.is_inside_word(at) => {
      // The end of a string also ends whatever was left open inside it.
      if @strings.find_where(((quote, _)) => quote == symbol) is some(index) {
        @scopes.truncate(@strings[index].1)
        @strings.truncate(index)
      } else if not is_prose or @value?.start == at {
        owner = @owner_at(syntax, at)
        @strings.push((symbol, @scopes.size))
        @scopes.push(Scope { kind: :string, owner })
        @value = Value { start: at + 1, owner }  // It may hold an object, as in "user":"{…}".
      }
    }
    :punctuation('{' | '[' | '(') => {
      owner = @owner_at(syntax, at)
      if is_prose and owner is none { return }
      kind: ScopeKind = if symbol is :punctuation('{') { :object(false) } else { :list }
      @scopes.push(Scope { kind, owner })
    }
    :punctuation('}' | ']' | ')') if not is_prose => _ = @scopes.pop()
    else => {}
  }
}

// The owner of what this token opens.
fn Nesting.owner_at(self, syntax: Syntax, at: Int) -> Size? {
  if @value is some(value) and value.start == at { return value.owner }
  scope = try @scopes.last()
  if scope.kind is :list and syntax.starts_item(at) { scope.owner } else { none }
}

// True after a list's bracket or comma, or after the written newline that may follow one.
fn Syntax.starts_item(self, at: Int) -> Bool {
  before = @tokens[at - 1]
  before.symbol is :punctuation(',' | '[' | '(') or @is_written_space(before)
}

// True for the n of \n, if that's all of its word.
fn Syntax.is_written_space(self, token: Token) -> Bool {
  token.end == token.start + 1 and escapes.is_letter_at(@text, token.start)
}

// True for the quote of O'Brien, but not for those that start u'id', b'id' and \n'id'.
fn Syntax.is_inside_word(self, at: Int) -> Bool {
  (some(before), some(after)) = (@tokens.get(at - 1), @tokens.get(at + 1)) else return false
  (before.symbol, after.symbol) is (:word(_), :word(_))
    and before.end == @tokens[at].start
    and after.start == @tokens[at].end
    and @text[before.start..before.end] is not ['u' | 'b']
    and not @is_written_space(before)
}
