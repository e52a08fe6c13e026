import codec
import sha256

// A list's words, read from its files in another way than the page reads them.
fn listed(list: WordList) -> List<Text> {
  match list {
    :first => split(first_text)
    :second => changed(listed(:first), split(second_removed_text), split(second_added_text))
    :third => changed(listed(:second), split(third_removed_text), split(third_added_text))
  }
}

fn changed(words: [Text], removed: [Text], added: [Text]) -> List<Text> {
  words.filter(word => not removed.has(word)) + added
}

fn split(text: Str) -> List<Text> {
  text.replace("\n", " ").split(' ').list().filter(word => word != "").map(word => Text(word))
}

// Saved games are scored from these lists, so never change a row to make a test pass. Add a list.
table counts_by_length(list: WordList) -> List<Int> {
  :first  => [294, 1071, 1703, 2148, 1748, 787, 227]
  :second => [326, 1172, 1988, 3127, 4079, 3872, 2905]
  :third  => [326, 1173, 1988, 3133, 4086, 3881, 2915]
}

table checksum(list: WordList) -> Str {
  :first  => "0434d3ab305885b98510bf533330514e99d989aee43dfa6943a871c5b6455487"
  :second => "07f271282bbd08f87931ddee5fc8efe27baa7ba387c32f10ad033fabd06955e7"
  :third  => "87a353110a8397272eb3aec6cdabe7a6597c7fb45d21eb72b2206b56c2d5dadf"
}

test "each list has all its words, at every length" {
  for list in WordList.all {
    sizes = listed(list).map(word => word.size)
    counts = [3, 4, 5, 6, 7, 8, 9].map(letters => sizes.count(each => each == letters))
    expect counts == counts_by_length(list) and list.size() == counts.sum()
  }
}

test "no word has been respelled, or swapped for another" {
  for list in WordList.all {
    expect codec.hex(sha256.sha256(listed(list).sorted().join(" "))) == checksum(list)
  }
}

test "each word of a list is found, and a near miss is found only if it's listed too" {
  for list in WordList.all {
    words = Set.of(listed(list))
    expect words.size == list.size()
    for word in words {
      expect list.has(word)
      for near in [Text(word[1..]), Text(word[..word.size - 1]), "{word}S"] {
        expect list.has(near) == words.has(near)
      }
    }
  }
}

test "an added word is counted once, even if the list has it too" {
  expect Vocabulary { list: :second, words_at_deal: ["HERO", "NED"] }.size() == 17_470
  expect Vocabulary { list: :first, words_at_deal: ["HERO", "NED"] }.size() == 7_980
}

test "every word has three to nine letters that a tile can have" {
  for word in WordList.all.flat_map(list => listed(list)) {
    expect 3 <= word.size <= 9 and word.bytes.all(letter => alphabet.has(letter))
  }
}

test "everyday words are there, with their endings" {
  for list in WordList.all {
    for word in ["CAT", "SEAT", "TILES", "MIDDLE", "STOPPED", "SIBLING", "RESTORING"] {
      expect list.has(word)
    }

    for text in ["", "AT", "TSE", "STOPED", "cat"] { expect not list.has(text) }
  }
}

test "the second list has every word of the first, but for three misspellings" {
  expect listed(:first).filter(word => not WordList.second.has(word))
    == ["ENROLED", "ENROLING", "MISLEADED"]
}

test "the third list is the second without GASMANS, and with the owner's 34 words" {
  added = """
    BEECHES BESTRIDES CAMERAMEN CELEBS CHAPPED CHAPPING CHORTLE CHORTLED CHORTLES CHORTLING COERCION
    GASMEN GOTCHAS GREATS HANDLEBAR ICEMEN ILLS LOATHSOME MELEES PALMTOPS PENTACLES PLAINSMEN POOPED
    POOPING PRESSMEN SCRIPTING SIDEMEN SINGLED SINGLING SMARTEN SMARTENED SMARTENS THREATEN
    THREATENS
    """
  expect listed(:second).filter(word => not WordList.third.has(word)) == ["GASMANS"]
  expect listed(:third).filter(word => not WordList.second.has(word)) == split(added)
  expect split(added).all(word => WordList.third.has(word)) and WordList.third.size() == 17_502
}

test "the newest list is the last one that was added" { expect WordList.all.last() == newest }

const everyday_words = """
  EPEE GOTH HERO IOTA LIEN LIRA LODE NOSH PITA TACO AGILE AMPED ANGST APHID ARDOR BACON BESET BETEL
  BIDET BORER BOTCH CAPON EMBED EMCEE GORSE HEATH HOMED HOMER IMPEL LOBED LODES LOGIN METED MOTET
  NACRE PAEAN PITAS POLED POLIO RAMEN REBID REPOT RERAN RIGOR SHILL SIGMA SPLAT STAID TACIT TACOS
  THETA TIBIA TILDE ABSORB ADDICT ADHERE ADMIRE ALLIED ALLIES ALPACA ASPIRE BAMBOO BEHOLD BINGED
  BISHOP BOMBER BRIDAL CANAPE CARESS COBALT COMPEL CORNEA DECODE DEMOTE DEPICT DEPORT DEPOSE DERAIL
  DERIDE DESIST DESPOT DIGGER DISARM DISPEL DOGGIE DONATE DOSAGE ELAPSE ENCASE ENCORE ENDEAR ENROLL
  ENTAIL GELATO GENDER GENIAL GENOME GOSSIP GRADER GROTTO HASSLE HERBAL HOLLER HOMAGE HOODIE IMPALE
  IMPEDE INDOOR INSTIL LEGATO LESION LETHAL LIMBER LINTEL MADAME MADMAN MADMEN MARLIN MENIAL METTLE
  MISHAP MOANER NEATEN NOSHED OPIATE PAROLE PATINA PHOBIA PIGPEN POMELO RADIAN RAMPED REBORN RECAST
  RECODE REGALE REGENT REGIME REHEAT REHIRE REPAST REPOST REREAD RESEAL RESELL RETEST RIOTER SECEDE
  SEDATE SERAPH SIGNER SIGNET SLALOM SORBET STIGMA STROBE TAMALE TATTER TATTLE TATTOO TEASEL TIDBIT
  TIPTOP TOOLED TRIAGE TSETSE ADDRESS AIRPORT ANCIENT ANIMATE ANOTHER ARRANGE ARTICLE ATTEMPT
  ATTRACT BALANCE BALLOON BANDAGE BARGAIN BEDROOM CABINET CAPABLE CARAMEL CEILING CHAMBER CLASSIC
  COLLECT COLLEGE COMBINE COMMAND COMPARE COMPETE CONCERN CONNECT CONSIST CONSOLE CONTACT CONTAIN
  CONTENT CONTEST CONTROL CORONER CORRECT DECIMAL DECLARE DECLINE DELIGHT DEPOSIT DESCEND DIGITAL
  DISEASE DISTORT DOORMAT EDITION EMOTION EPISODE ETERNAL GARBAGE GENERAL GENETIC HABITAT HEADSET
  ILLEGAL ILLNESS IMITATE INITIAL INSIGHT INSPECT INSTANT ISOLATE LEATHER LIBERAL LOGICAL MANATEE
  MASSAGE MEDICAL MERMAID MILLION MIRACLE MISSION NOTHING OATMEAL OPINION ORGANIC OSTRICH PASSAGE
  PASSION PENSION POPCORN POSTAGE POSTMAN PREDICT PROCEED PROCESS PROGRAM PROPOSE RADICAL REALISE
  RECEIPT RESPOND ROMANCE SCANDAL SECTION SESSION SHAMPOO SIMILAR SINCERE SOMEONE SPECIAL SPONSOR
  TENSION TOPSOIL TORNADO TORPEDO ACCIDENT ADDITION AIRPLANE ALPHABET APPETITE APPROACH BASEBALL
  BATHROOM CALENDAR CHAMPION CHEMICAL COMPLAIN COMPLETE CONSIDER CONSTANT CREATION CRIMINAL DECISION
  DECORATE DELICATE DESCRIBE DIRECTOR DISASTER DISTANCE DOORBELL ELECTION ELECTRIC ELEPHANT ENGINEER
  ENROLLED ENTRANCE ESTIMATE GENERATE HANDSOME HEADACHE HERITAGE HORRIBLE HOSPITAL INCREASE INDICATE
  INNOCENT INTEREST INTERIOR INTERNAL INTERNET LEMONADE LOCATION MAINTAIN MATERIAL MEDICINE MIDNIGHT
  MINISTER NATIONAL NEIGHBOR OBSTACLE ORIGINAL PERSONAL POSITION POSSIBLE PRACTICE PRINCESS PRISONER
  PROGRESS REACTION REGISTER RELATION RELIGION REMEMBER RESEARCH RESIDENT ROMANTIC SENTENCE SEPARATE
  STANDARD STRENGTH TERRIBLE TOGETHER ATTENTION CELEBRATE CHALLENGE CHARACTER CHOCOLATE CONDITION
  CONTINENT CROCODILE DIRECTION DISAPPEAR ENROLLING IMPORTANT NIGHTMARE OPERATION PASSENGER
  PINEAPPLE PRESIDENT SCIENTIST SOMETHING SOMETIMES SPAGHETTI TELEPHONE TELESCOPE TRANSPORT
  """

test "the newest list has a wide sample of everyday words, and their endings" {
  expect split(everyday_words).filter(word => not newest.has(word)) == []
  for word in ["DONATES", "DONATED", "DONATING", "ADMIRED", "HEROES"] { expect newest.has(word) }
}

test "the newest list has no names, abbreviations or crude words" {
  others = "ALICE CHARLES PETE PARIS LONDON SPAIN APRIL DNA ETC MRS NASA ASAP CRAP DAMN ARSE"
  expect split(others).filter(word => newest.has(word)) == []
}

// The tests below hold each word of the newest list to the rules of English endings.

// The words that are one of these, with a prefix or without.
fn built_on(stems: Str) -> List<Text> {
  ["", "BE", "DIS", "MIS", "RE"].flat_map(prefix => split(stems).map(stem => "{prefix}{stem}"))
}

// The stem with this ending simply stuck on, if that's listed. HOPED is fine, since it's HOPE's.
fn stuck_on(stem: Str, ending: Str) -> Text? {
  if newest.has("{stem}{ending}") and not newest.has("{stem}E") { "{stem}{ending}" } else { none }
}

test "no verb with a past of its own has been given -ED" {
  verbs = built_on(
    "BEAR BEAT BEGIN BEND BIND BLEED BREED BRING CAST CATCH CLING COST DEAL EAT GRIND HEAR HOLD "
      + "LEAD LEND MEAN MEET READ SELL SEND SHOOT SLEEP SLING SPEND SPREAD SPRING STAND STEAL "
      + "STING TEACH TEAR TELL TREAD"
  )
  doubling = built_on("BEGINN DIGG GETT HITT LETT SETT SHEDD SITT SLITT SPINN SPLITT")
  expect (verbs + doubling).filter_map(verb => stuck_on(verb, "ED")) == []
}

fn is_vowel(letter: u8) -> Bool { "AEIO".has(letter) }

// The last letter doubles after a short vowel that's stressed, in Britain and America alike.
fn must_double(word: Str) -> Bool {
  [before, vowel, last] = word.bytes[word.size - 3..] else panic("a word has three letters")
  is_stressed = word.bytes.count(is_vowel) == 1
    or split("ROL PEL APPAL STIL THRAL BEL MIT").any(end => word.ends_with(end))
      and not split("CAROL RAPPEL LABEL LIBEL LIMIT DELIMIT").has(Text(word))
  is_stressed and is_vowel(vowel) and not is_vowel(before) and not is_vowel(last) and last != 'H'
}

test "a stressed last letter is doubled before -ED and -ING" {
  stems = listed(newest).filter(word => must_double(word))
  expect stems.has("STOP") and stems.has("ENROL")
  expect ["ED", "ING"].flat_map(ending => stems.filter_map(stem => stuck_on(stem, ending))) == []
}

test "a silent E is dropped before -ING, and a plural is spelled as it's said" {
  words = listed(newest)
  with_e =
    words.filter(word => word.ends_with("EING") and not is_vowel(word[max(0, word.size - 5)]))
  expect with_e.all(word => split("BEING AGEING BINGEING SINGEING").has(word))
  expect words.filter(word => word.ends_with("SHS") or word.ends_with("SSS")) == []
  expect words.filter(word => word.ends_with("MANS") and newest.has(word.replace("MANS", "MEN")))
    == ["MANS"]
}

test "every kind of man has -MEN for its plural, and not -MANS" {
  not_men = split("CAIMAN OTTOMAN SHAMAN TALISMAN")
  men = listed(newest)
    .filter(word => word.size > 3 and word.ends_with("MAN") and not not_men.has(word))
  expect men.has("POSTMAN")
  expect men.filter(man => newest.has("{man}S") or not newest.has("{man[..man.size - 3]}MEN")) == []
}

test "a verb that has -ED has -S and -ING too, if they fit" {
  not_verbs = split(
    "ANTLERED BIGOTED BRINDLED CAPED CHEESED CLICHED DISEASED EAGLED EARED HATTED HELMETED "
      + "LIDDED LOBED MASTED ORBED PETALED PETALLED PIMPLED RIMMED SHED SLATTED SPORED STILTED "
      + "TALENTED TEENAGED THORNED TOOTHED"
  )
  var missing = List<Text>()
  for past in listed(newest) {
    root = past.strip_suffix("ED") else continue
    if root.size < 2 or is_vowel(root[root.size - 1]) or not_verbs.has(past) { continue }
    undoubled = if root[root.size - 1] == root[root.size - 2] {
      root[..root.size - 1]
    } else {
      root
    }

    stems = [Text(root), "{root}E", Text(undoubled)].filter(stem => newest.has(stem))
    if stems.is_empty() { continue }
    if past.size < 9 and not newest.has("{root}ING") { missing.push("{root}ING") }
    if not stems.any(stem => newest.has("{stem}S") or newest.has("{stem}ES")) {
      missing.push("{stems[0]}S")
    }
  }

  expect missing == []
}
