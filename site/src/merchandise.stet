// How goods and their prices are shown.
import locale
import ../../share/goods { Color, Kind, Usd }

pub fn dollars(amount: Usd) -> Text { locale.money(amount, "USD") }

// A drawing of a product, so that the shop looks stocked without anyone taking photos.
pub view Picture(kind: Kind, color: Color, ...svg) {
  <svg class="picture" viewBox="0 0 100 100" aria-hidden="true" ...>
    <path d={outline(kind)} style.fill={color.main} stroke="#0000002e" stroke-linejoin="round"/>
    <path
      d={trim(kind)}
      style.stroke={color.trim}
      fill="none"
      stroke-width="3"
      stroke-linejoin="round"
    />
  </svg>
}

table outline(kind: Kind) -> Str {
  :jersey  => "M38 16 50 27 62 16 77 21 91 43 78 51 72 43V86H28V43L22 51 9 43 23 21Z"
  :tee     => "M39 18Q50 28 61 18L76 23 89 39 78 48 71 41V84H29V41L22 48 11 39 24 23Z"
  :hoodie  => "M36 25Q35 9 50 9T64 25L78 31 90 76 79 79 71 50V88H29V50L21 79 10 76 22 31Z"
  :cap     => "M14 62Q12 28 44 28T73 57Q88 59 93 71 72 74 56 65Z"
  :beanie  => "M45 27A9 9 0 1 1 55 27Q76 32 76 62H79V82H21V62H24Q24 32 45 27Z"
  :scarf   => "M27 88V33Q27 12 50 12T73 33V78H55V35Q55 30 50 30T45 35V88Z"
  :pennant => "M15 14H20V20L91 42 20 64V88H15Z"
  :mug     => "M20 25H68V35H74Q87 35 87 51T74 67H68V70Q68 79 59 79H29Q20 79 20 70ZM68 43V59H73Q79 59 79 51T73 43Z"
  :other   => "M24 34H36Q36 14 50 14T64 34H76L80 86H20ZM41 34H59Q59 19 50 19T41 34Z"
}

table trim(kind: Kind) -> Str {
  :jersey  => "M37 18 50 30 63 18M12 40 24 47M88 40 76 47M38 49 43 46V69M51 46H61V69H51Z"
  :tee     => "M38 20Q50 31 62 20M50 40 53 47 60 48 55 53 56 60 50 56 44 60 45 53 40 48 47 47Z"
  :hoodie  => "M41 22Q50 12 59 22L50 33ZM45 34V47M55 34V47M36 78 40 65H60L64 78Z"
  :cap     => "M17 59 56 62Q63 57 72 57M50 51V40L59 50V39"
  :beanie  => "M22 64H78M22 71H78M29 48 36 42 43 48 50 42 57 48 64 42 71 48"
  :scarf   => "M27 80H45M27 73H45M27 52H45M27 45H45M55 70H73M55 63H73M55 42H73"
  :pennant => "M27 23V61M45 33 47 39 53 40 49 44 50 50 45 47 40 50 41 44 37 40 43 39Z"
  :mug     => "M20 32H68M44 43 47 50 54 51 49 56 50 63 44 59 38 63 39 56 34 51 41 50Z"
  :other   => "M50 49 53 56 60 57 55 62 56 69 50 65 44 69 45 62 40 57 47 56Z"
}
