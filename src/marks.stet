// The tables of marks that may not start or end a column (禁則), after JIS X 4051 and Unicode.

pub type Edge = start | end

pub table Group  | edge: Edge | marks: Str {
  stops          | :start     | "、。，．､｡,."
  closing        | :start     | "」』）〕］\u{ff5d}〉》】〙〗〛\u{301e}\u{301f}’”»｠｣)]\}"
  dividing       | :start     | "！？‼⁇⁈⁉・：；･!?:;"
  dashes         | :start     | "ーｰ‐゠–〜～"
  repeating      | :start     | "々〻〵ゝゞヽヾ"
  kana_signs     | :start     | "゛゜〼"
  small_hiragana | :start     | "ぁぃぅぇぉっゃゅょゎゕゖ"
  small_katakana | :start     | "ァィゥェォッャュョヮヵヶｧｨｩｪｫｯｬｭｮ"
  small_ainu     | :start     | "ㇰㇱㇲㇳㇴㇵㇶㇷㇸㇹㇺㇻㇼㇽㇾㇿ"
  opening        | :end       | "「『（〔［\u{ff5b}〈《【〘〖〚\u{301d}‘“«｟｢([\{"
}

pub data Tables { no_start: Set<Char>, no_end: Set<Char> }

pub fn set_of(marks: Str) -> Set<Char> { Set.of(marks.char_list()) }

fn usual_marks(edge: Edge) -> Set<Char> {
  set_of(Group.all.filter(group => group.edge == edge).map(group => group.marks).join(""))
}

pub fn Tables.usual() -> Tables {
  Tables { no_start: usual_marks(:start), no_end: usual_marks(:end) }
}
