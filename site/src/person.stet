// How someone in the cast is shown in a list.
import avatar { Avatar }
import ../../share/permission { Use }
import ../../src/cast { CastMember }

pub view Person(member: CastMember, detail: Str, ...div) {
  <div class="row person" ...>
    // What's in brackets after a name isn't part of their initials.
    <Avatar name={member.name.cut('(').0}/>
    <div class="lines">
      <a class="name" href="/cast/{member.id}">{member.name}</a>
      <small class="muted">{detail}</small>
    </div>
  </div>
}

pub view PersonWithPermission(member: CastMember) {
  lacking = Use.all.filter(use => not member.permission.allows(use)).map(use => use.name)

  if lacking.is_empty() {
    <Person member={member} detail="Allows every use" class="agreed"/>
  } else {
    <Person member={member} detail="Missing {lacking.join(", ")}" class="lacking"/>
  }
}
