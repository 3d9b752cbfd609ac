// The buttons for one more and one less, in the shop, the bag and the till.
import icons { Icon }
import ../../share/goods { Sku }
import ./my_bag

pub view QuantityStepper(name: Str, quantity: Int, most: Int, on.set: Int) {
  <div class="stepper">
    <button class="icon" aria-label="One less {name}" on.click={on.set(quantity - 1)}>
      <Icon name={if quantity == 1 { icons.trash_2 } else { icons.minus }}/>
    </button>
    <output>"{quantity}"</output>
    <button
      class="icon"
      aria-label="One more {name}"
      disabled={quantity >= most}
      on.click={on.set(quantity + 1)}
    >
      <Icon name={icons.plus}/>
    </button>
  </div>
}

// Changes how many of an item are in the bag.
pub view BagStepper(sku: Sku, name: Str, most: Int) {
  <QuantityStepper
    name={name}
    quantity={my_bag.quantity_of(sku)}
    most={most}
    on.set={my_bag.set_quantity(sku, value)}
  />
}
