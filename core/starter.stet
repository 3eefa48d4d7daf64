// Common English and Spanish nicknames and other spellings, with one group on each line. A nickname
// for several names is on several lines, so that those names don't stand for each other.

pub const starter_groups: List<List<Text>> =
  [english_nicknames, spanish_nicknames, spellings].flat_map(text => groups_in(text))

fn groups_in(text: Str) -> List<List<Text>> {
  text.lines().map(line => line.words().map(word => copy word))
}

// Al and Di are particles, so no group can have them.
const english_nicknames = """
  Abigail Abby Abbie Gail
  Abraham Abe
  Albert Bert Bertie
  Alexander Alex Alec Sandy Xander
  Alexandra Alex Lexi Sandy
  Alfred Alfie Fred
  Amanda Mandy
  Andrew Andy Drew
  Angela Angie
  Ann Anne Annie
  Anthony Tony
  Arthur Art Artie
  Barbara Barb Babs
  Benjamin Ben Benny Benji
  Bernard Bernie
  Caroline Carolyn Carrie
  Charles Charlie Chuck Chas
  Charlotte Charlie Lottie
  Christina Christine Chris Chrissy Tina
  Christopher Chris Kit
  Cynthia Cindy
  Daniel Dan Danny
  David Dave Davy
  Deborah Debra Deb Debbie
  Dennis Denny
  Donald Don Donnie
  Dorothy Dot Dottie Dolly
  Douglas Doug
  Edward Ed Eddie Ned Ted Teddy
  Eleanor Ellie Nell Nora
  Elizabeth Liz Lizzie Beth Betty Betsy Libby Eliza
  Eugene Gene
  Frances Fran Frannie
  Francis Frank Frankie
  Frederick Fred Freddie
  Gabriel Gabe
  Gerald Gerry Jerry
  Gregory Greg
  Harold Hal Harry
  Henry Hank Harry
  Isaac Ike
  Jacob Jake
  Jacqueline Jackie
  James Jim Jimmy Jamie
  Jennifer Jen Jenny
  Jessica Jess Jessie
  John Jack Johnny
  Jonathan Jon Jonny
  Joseph Joe Joey
  Josephine Jo Josie
  Joshua Josh
  Judith Judy
  Katherine Catherine Kathryn Kate Katie Kathy Cathy Kitty
  Kathleen Kate Kathy
  Kenneth Ken Kenny
  Kimberly Kim
  Lawrence Laurence Larry
  Leonard Len Lenny Leo
  Margaret Peggy Peg Maggie Meg Marge Margie
  Mary Molly Polly
  Matthew Matt
  Melissa Mel Missy
  Michael Mike Mikey Mick Mickey
  Michelle Shelly
  Nathan Nathaniel Nate Nat
  Nicholas Nick Nicky
  Nicole Nikki
  Pamela Pam
  Patricia Pat Patty Patsy Trish Tricia
  Patrick Pat Paddy
  Peter Pete
  Philip Phillip Phil
  Raymond Ray
  Rebecca Becky Becca
  Richard Dick Rick Ricky Rich Richie
  Robert Bob Bobby Rob Robbie Bert
  Ronald Ron Ronnie
  Samantha Sam Sammy
  Samuel Sam Sammy
  Sandra Sandy
  Sarah Sara Sally Sadie
  Stephen Steven Steve
  Susan Sue Susie
  Terence Terrence Terry
  Theodore Ted Teddy Theo
  Theresa Teresa Terry Tess
  Thomas Tom Tommy
  Timothy Tim Timmy
  Victoria Vicky Vicki Tori
  Vincent Vince Vinny
  Virginia Ginny Ginger
  Walter Walt Wally
  William Bill Billy Will Willie Liam Wm
  Zachary Zach Zack
  """

const spanish_nicknames = """
  Alberto Beto
  Alejandra Ale Alex
  Alejandro Ale Alex Jandro
  Alfonso Poncho
  Antonio Toño Tony
  Concepción Concha Conchita
  Consuelo Chelo
  Dolores Lola Lolita
  Eduardo Lalo Edu
  Enrique Quique Kike
  Ernesto Neto
  Fernando Nando Fer
  Francisca Paca Paquita Pancha
  Francisco Paco Pancho Curro Cisco
  Graciela Chela
  Gregorio Goyo
  Guadalupe Lupe Lupita
  Guillermo Memo
  Ignacio Nacho
  Isabel Chabela Isa
  Jesús Chuy Chucho
  José Pepe Chepe
  Josefa Josefina Pepa Pepita
  Luis Lucho
  Manuel Manolo Manny
  Mercedes Meche Merche
  Rafael Rafa
  Ramón Moncho
  Roberto Beto
  Rosario Charo Chayo
  Salvador Chava
  Santiago Santi
  Sergio Checo
  Vicente Chente
  """

const spellings = """
  Aisha Ayesha Aishah
  Caitlin Kaitlyn Katelyn
  Jeffrey Geoffrey Jeff Geoff
  Muhammad Mohamed Mohammed Mohammad Mohamad Muhammed
  Sean Shawn Shaun
  Yusuf Yousef Youssef
  """
