// How someone in the cast is shown in a list.
import avatar { Avatar }
import ../../src/cast { CastMember }

pub view Person(member: CastMember, detail: Str) {
  <div class="row person">
    // What's in brackets after a name isn't part of their initials.
    <Avatar name={member.name.cut('(').0}/>
    <div class="lines">
      <span class="name">{member.name}</span><small class="muted">{detail}</small>
    </div>
  </div>
}
