// What single words suggest about where a citation begins.
import unicode
import ../rules/addresses { opens_with_scheme }

fn set_of(words: Str) -> Set<Text> { Set.of(words.words().list().map(word => Text(word))) }

// Signals introduce a citation, and are never part of one.
const signals = set_of("""
  See see Cf. cf. Compare compare Accord accord Contra contra E.g., e.g., also generally See,
  see, also, cf., Cf., Id. id. Ibid. ibid.
  """)

// These are capitalized at the start of a sentence, or before a name, without being part of it.
const openers = set_of("""
  According After Also And As Before Both But By Finally For From However In Judge Justice Later
  Like Moreover On Professor Similarly Since Thus To Under Unlike With Yet
  """)

// Of those, these often begin a headline.
const headline_openers = set_of("After As Before For From In Judge Justice On To Under With")

// Before "to" or "for", these open a sentence and not a name, as in "Prior to Katz v. Ohio".
const lead_ins = set_of("""
  Analogous Applied Authority Back Central Close Closer Compared Contrary Critical Crucial Due
  Essential Except Foreword Introduction Key Next Opposed Preface Prior Pursuant Refer Related
  Relative Return Save Similar Subject Subsequent Support Thanks Turn Up
  """)

const months = set_of("""
  Jan. Feb. Mar. Apr. May June July Aug. Sep. Sept. Oct. Nov. Dec. January February March April
  August September October November December
  """)

const small_words = set_of("""
  a about after against al. an and as at before between beyond but by de ex for from in into nor
  of on or over parte re rel. et the through to toward under upon v v. van versus von vs. with
  within without &
  """)

// The small words that can be inside the name of a party or a person.
const name_links = set_of("& al. de et ex of parte re rel. the van von")

const filings = set_of("""
  Affidavit Appendix Brief Complaint Declaration Deposition Indictment Memorandum Motion Petition
  Reply Transcript
  """)

// What may become of a case, and what else the words for that may begin with.
const outcomes = set_of("""
  abrogated aff'd aff'g affirmed allowed amended denied dismissed enforced filed granted modified
  noted overruled refused reinstated remanded rev'd rev'g reversed superseded vacated withdrawn
  """)

const proceedings = set_of("""
  app appeal cert certiorari enforcement judgment leave mandamus opinion order perm petition prob
  reh'g rehearing review stay summarily writ
  """)

const company_endings = set_of("Inc. Inc., Ltd. Ltd., LLC LLC, LLP L.P. N.A. Co. Jr. Jr., Sr.")

// The usual abbreviations in case names and codes, apart from initials and those with no vowel.
const abbreviations = set_of("""
  Acad Admin Agric Ala Am Ann App Ariz Ark Assoc Auth Auto Bros Bus Cal Cas Cent Chem Cir Civ Co
  Colo Com Comm Comp Cong Conn Cons Consol Const Constr Coop Corp Crim Ctr Def Del Dev Dir Dist Div
  Doc Econ Ed Educ Elec Emp Eng Ent Enter Enters Equip Evid Exch Exec Fam Fed Fin Fla Found Ga Gen
  Haw Hosp Hous Ill Inc Ind Indep Indus Info Ins Inst Inv Kan La Lab Liab Mach Mass Me Med Mem Metro
  Mich Minn Miss Mo Mont Mun Mut Nat Neb Nev No Okla Op Or Org Pa Pac Pharm Proc Prod Prods Prop
  Prot Pub Reg Regs Rels Rep Res Rev Ry Sav Sci Sec Sen Serv Servs Soc Stat Sup Sys Tech Tel Telecomm
  Tenn Tex Transp Twp Univ Util Va Wash Wis Wyo al op rel
  """)

pub fn is_signal(word: Str) -> Bool { signals.has(word.trim_prefix("(")) }
pub fn is_opener(word: Str) -> Bool { openers.has(word.trim_suffix(",")) }
pub fn opens_headline(word: Str) -> Bool { headline_openers.has(word) }
pub fn is_month(word: Str) -> Bool { months.has(word) }
pub fn is_joiner(word: Str) -> Bool { word is "for" | "to" }
pub fn is_small(word: Str) -> Bool { small_words.has(word.trim_suffix(",")) }
pub fn names_filing(title: Str) -> Bool { title.words().list().any(word => filings.has(word)) }
pub fn is_company_ending(word: Str) -> Bool { company_endings.has(word) }

pub fn is_outcome(word: Str) -> Bool { outcomes.has(history_key(word)) }
pub fn opens_history(word: Str) -> Bool { is_outcome(word) or proceedings.has(history_key(word)) }

fn history_key(word: Str) -> Text {
  word.trim_end_chars(ascii_set(".,")).lower_ascii().replace("’", "'")
}

pub fn leads_in(word: Str, joiner: Str) -> Bool {
  (is_joiner(joiner) and lead_ins.has(word)) or (joiner == "to" and word.ends_with("ing"))
}

pub fn is_capitalized(word: Str) -> Bool {
  var rest = word
  rest.next_char() is some(first) and unicode.is_upper(first)
}

// Whether a word could be in a title, where all but the small words have capitals.
pub fn fits_title(word: Str) -> Bool {
  var rest = word.trim_prefix("(").trim_prefix("“").trim_prefix("\"")
  if is_small(rest) or is_pinpoint(rest) or opens_with_scheme(rest) { return true }
  rest.next_char() is some(first) and not unicode.is_lower(first)
}

// The parts of a pinpoint that have no capital, such as "xii" and "n.3".
fn is_pinpoint(word: Str) -> Bool {
  is_roman = word.replace("–", "").trim_chars(ascii_set("ivx-,")).is_empty()
  is_roman
    or word == "slip"
    or ["n.", "nn.", "p.", "pp.", "ch.", "op."].any(unit => word.starts_with(unit))
}

// Whether a word could be in the name of a party or a person.
pub fn fits_name(word: Str) -> Bool {
  is_capitalized(word) or name_links.has(word) or word.get(1) is some('A'..='Z')
}

// Whether a sentence seems to end with this word, which isn't so if it's an abbreviation.
pub fn ends_sentence(word: Str) -> Bool {
  bare = word.trim_suffix("”").trim_suffix("\"").trim_suffix("’").trim_suffix(")")
  if bare.ends_with("?") or bare.ends_with("!") { return true }
  stem = bare.strip_suffix(".") else return false
  bare.size < word.size or not is_abbreviation(stem.trim_prefix("("))
}

fn is_abbreviation(stem: Str) -> Bool {
  if stem.get(0) is not some('a'..='z' | 'A'..='Z') or stem.has('/') { return false }
  if stem.bytes.last() is some('0'..='9') { return false }
  is_contraction = stem.has('.') or stem.has('\'') or stem.contains("’")
  has_vowel = stem.bytes.find_in(ascii_set("aeiouy")) is not none
  is_contraction or not has_vowel or abbreviations.has(stem)
}

pub fn is_government(party: Str) -> Bool { governments.has(party.replace(" ", "_")) }

const governments = set_of("""
  United_States U.S. State People Commonwealth R R. Regina Rex Alabama Alaska Arizona Arkansas
  California Colorado Connecticut Delaware Florida Georgia Hawaii Idaho Illinois Indiana Iowa Kansas
  Kentucky Louisiana Maine Maryland Massachusetts Michigan Minnesota Mississippi Missouri Montana
  Nebraska Nevada New_Hampshire New_Jersey New_Mexico New_York North_Carolina North_Dakota Ohio
  Oklahoma Oregon Pennsylvania Rhode_Island South_Carolina South_Dakota Tennessee Texas Utah Vermont
  Virginia Washington West_Virginia Wisconsin Wyoming
  """)
