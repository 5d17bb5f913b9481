// India's states and union territories, with the codes that begin their GSTINs.
import unicode

pub table State       | code: Str | label: Str {
  andaman_and_nicobar | "35"      | "Andaman and Nicobar Islands"
  andhra_pradesh      | "37"      | "Andhra Pradesh"
  arunachal_pradesh   | "12"      | "Arunachal Pradesh"
  assam               | "18"      | "Assam"
  bihar               | "10"      | "Bihar"
  chandigarh          | "04"      | "Chandigarh"
  chhattisgarh        | "22"      | "Chhattisgarh"
  dadra_and_daman     | "26"      | "Dadra and Nagar Haveli and Daman and Diu"
  delhi               | "07"      | "Delhi"
  goa                 | "30"      | "Goa"
  gujarat             | "24"      | "Gujarat"
  haryana             | "06"      | "Haryana"
  himachal_pradesh    | "02"      | "Himachal Pradesh"
  jammu_and_kashmir   | "01"      | "Jammu and Kashmir"
  jharkhand           | "20"      | "Jharkhand"
  karnataka           | "29"      | "Karnataka"
  kerala              | "32"      | "Kerala"
  ladakh              | "38"      | "Ladakh"
  lakshadweep         | "31"      | "Lakshadweep"
  madhya_pradesh      | "23"      | "Madhya Pradesh"
  maharashtra         | "27"      | "Maharashtra"
  manipur             | "14"      | "Manipur"
  meghalaya           | "17"      | "Meghalaya"
  mizoram             | "15"      | "Mizoram"
  nagaland            | "13"      | "Nagaland"
  odisha              | "21"      | "Odisha"
  puducherry          | "34"      | "Puducherry"
  punjab              | "03"      | "Punjab"
  rajasthan           | "08"      | "Rajasthan"
  sikkim              | "11"      | "Sikkim"
  tamil_nadu          | "33"      | "Tamil Nadu"
  telangana           | "36"      | "Telangana"
  tripura             | "16"      | "Tripura"
  uttar_pradesh       | "09"      | "Uttar Pradesh"
  uttarakhand         | "05"      | "Uttarakhand"
  west_bengal         | "19"      | "West Bengal"
}

// Reads a state's name or code, or both as the GST portal writes them, as in "29-Karnataka".
pub fn read_state(typed: Str) -> State? {
  text = unicode.trim(typed).replace("&", "and").lower_ascii()
  State.all.first_where(state => {
    name = state.label.lower_ascii()
    text == name
      or text == state.name
      or text.pad_start(2, '0') == state.code
      or text == "{state.code}-{name}"
  })
}

test "a state is read by its name or its code" {
  for typed in ["Jammu & Kashmir", " JAMMU AND KASHMIR", "01", "1", "01-Jammu and Kashmir"] {
    expect read_state(typed) == :jammu_and_kashmir
  }

  expect read_state("") is none and read_state("27-Karnataka") is none
}
