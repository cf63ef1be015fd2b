// Common English given names, and their short forms and other spellings.

// Each line has a full name and then its forms. Leave out a form that's as often a name of its own,
// such as Liam for William, since it would merge two members of a family.
const listing = """
  abigail abby abbie
  albert al bert
  alexander alex sandy sasha
  alexandra alex sandy sasha lexi
  alfred al alf fred
  amanda mandy
  andrew andy drew
  anne ann annie
  anthony tony antony
  barbara barb babs
  benjamin ben benny
  charles charlie chuck
  charlotte charlie lottie
  christina chris chrissy tina
  christine chris chrissy
  christopher chris kit
  cynthia cindy
  daniel dan danny
  danielle dani
  david dave davy
  deborah deb debbie debra
  donald don donny
  dorothy dot dottie
  douglas doug
  edward ed eddie ned ted
  elizabeth liz lizzie beth betty betsy libby elisabeth
  frances fran
  francis fran frank
  frederick fred freddie
  gerald gerry jerry
  gregory greg
  henry hank
  jacob jake
  jacqueline jackie
  james jim jimmy
  jeffrey jeff geoff geoffrey
  jennifer jen jenny
  jessica jess jessie
  john johnny jon
  jonathan jon jonny
  joseph joe joey
  joshua josh
  judith judy
  katherine kate katie kathy cathy catherine kathryn
  kathleen kathy
  kenneth ken kenny
  kimberly kim
  lawrence larry laurence
  margaret maggie meg peggy marge
  matthew matt
  michael mike mick mickey
  nathan nate
  nathaniel nate nat
  nicholas nick nicky
  nicole nicky nikki
  pamela pam
  patricia pat patty trish
  patrick pat paddy
  peter pete
  philip phil phillip
  raymond ray
  rebecca becky becca
  richard rich rick ricky dick
  robert bob bobby rob robbie
  ronald ron ronnie
  samantha sam sammy
  samuel sam sammy
  sandra sandy
  sarah sara
  stephanie steph
  stephen steve steven
  susan sue susie
  theodore theo ted
  thomas tom tommy
  timothy tim timmy
  victoria vicky tori
  william bill billy will willie
  zachary zach zack
  """

const full_names_by_form: Map<Text, List<Text>> = read_listing()

fn read_listing() -> Map<Text, List<Text>> {
  var by_form = Map<Text, List<Text>>()
  for line in listing.lines() {
    (full, _) = line.cut(' ')
    for form in line.words() { by_form.get_or_insert(form, []).push(full) }
  }

  by_form
}

// Returns the full names that a given name in lower case may stand for. Most stand for themselves.
pub fn full_names(given: Str) -> List<Text> { full_names_by_form.get(given) else [given] }

pub fn is_known(given: Str) -> Bool { full_names_by_form.has(given) }

expect full_names("bob") == ["robert"] and full_names("robert") == ["robert"]
expect full_names("sam") == ["samantha", "samuel"]
expect full_names("zebulon") == ["zebulon"] and not is_known("zebulon")
