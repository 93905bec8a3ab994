// What a scout reports about a parcel.
import json { Json }

pub type Hundredths = Decimal(2)
pub type Acres = Hundredths where 0.01 <= it <= 10_000_000
pub type Dollars = Int where 0 <= it <= 1_000_000_000_000

pub type Zoning =
  | residential
  | multifamily
  | mixed_use
  | agricultural
  | commercial
  | industrial
  | unzoned

pub type Utility = water | sewer | power | gas

// `utilities` lists the ones that the parcel has access to.
pub data Facts { acres: Acres, price: Dollars, zoning: Zoning, utilities: List<Utility> }
pub Facts is Json

// A region has one spelling, so that a post in "North" can't miss a search in "north".
pub type Region = Text where is_region(it), "must be 1 to 60 lower-case letters, digits or hyphens"

fn is_region(name: Str) -> Bool {
  1 <= name.size <= 60 and name.bytes.all(byte => byte is 'a'..='z' | '0'..='9' | '-')
}

// The number that the county gives a parcel, such as "042-117-A".
pub type ParcelNumber = Text
  where is_parcel_number(it), "must be up to 60 ASCII characters, with a letter or a digit"

fn is_parcel_number(number: Str) -> Bool {
  number.size <= 60
    and number.bytes.all(byte => byte is ' '..='~')
    and number.bytes.any(is_letter_or_digit)
}

fn is_letter_or_digit(byte: u8) -> Bool { byte.is_letter() or byte.is_digit() }

// Two posts in a region are of the same parcel if their numbers have the same key, since scouts
// differ in their capitals and punctuation.
pub fn parcel_key(number: Str) -> Text {
  // The proofs need this of parcels that a request never reads.
  claim never panics
  claim terminates

  number.bytes.filter(is_letter_or_digit).lower_ascii().utf8_lossy()
}

expect parcel_key("042-117-A") == parcel_key("042 117a")
expect parcel_key("042-117-A") != parcel_key("042-117-B")
