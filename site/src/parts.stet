// Small pieces that several screens draw.
import avatar { Avatar }

pub view PersonTag(name: Str, note: Str = "") {
  <div class="person">
    <Avatar name={name}/>
    <div>
      <strong>{name}</strong>
      if not note.is_empty() { <small>{note}</small> }
    </div>
  </div>
}
