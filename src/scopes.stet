// The applications in which a command is active.

pub type Applications = List<Text> where it.size > 0
pub type Scope = everywhere | only(Applications)

pub spec fn is_active(scope: Scope, application: Text) -> Bool {
  match scope {
    :everywhere => true
    :only(applications) => applications.has(application)
  }
}

// Returns where both are active, or none if they never are together.
pub fn shared(a: Scope, b: Scope) -> Scope? {
  claim every application: Text {
    (result is some(both) and is_active(both, application))
      == (is_active(a, application) and is_active(b, application))
  }

  :only(ours) = a else return b
  :only(theirs) = b else return a
  :only(try Applications.of(ours.filter(application => theirs.has(application))))
}

// Whether `outer` takes in all of `inner`. No list does that for everywhere, however long it is.
pub fn includes(outer: Scope, inner: Scope) -> Bool {
  claim if inner is :everywhere {
    result == (outer is :everywhere)
  } else {
    result == every application: Text {
      if is_active(inner, application) { is_active(outer, application) }
    }
  }

  :only(allowed) = outer else return true
  inner is :only(applications) and applications.all(application => allowed.has(application))
}

test "two scopes share just the applications that both have" {
  expect shared(:everywhere, :everywhere) == :everywhere
  expect shared(:everywhere, :only(["mail"])) == :only(["mail"])
  expect shared(:only(["mail"]), :everywhere) == :only(["mail"])
  expect shared(:only(["editor", "mail"]), :only(["mail", "shell"])) == :only(["mail"])
  expect shared(:only(["editor"]), :only(["mail"])) is none
}
