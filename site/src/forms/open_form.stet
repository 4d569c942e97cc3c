import ./carrier_form { CarrierForm }
import ./customer_form { CustomerForm }
import ./editor

pub view OpenForm() {
  current = editor.current else return

  match current {
    :customer(id) => <CustomerForm id={id}/>
    :carrier(id) => <CarrierForm id={id}/>
  }
}
