import ../rules/person { first_word }

// While it's blank, it shows what will be used.
pub view KnownAsField(full_name: Str, edit known_as: Text, ...input) {
  <label>
    "Known as"
    <input autocomplete="off" placeholder={first_word(full_name)} value={edit @known_as} .../>
  </label>
}
