import ./alphabet_form { AlphabetForm }
import ./carrier_form { CarrierForm }
import ./customer_form { CustomerForm }
import ./divide_form { DivideForm }
import ./door_form { DoorForm }
import ./editor
import ./join_form { JoinForm }
import ./replace_form { ReplaceForm }
import ./round_form { RoundForm }
import ./station_form { StationForm }
import ./train_form { TrainForm }

pub view OpenForm() {
  current = editor.current else return

  match current {
    :customer(id) => <CustomerForm id={id}/>
    :carrier(id) => <CarrierForm id={id}/>
    :round(id, side) => <RoundForm id={id} side={side}/>
    :divide(id) => <DivideForm id={id}/>
    :join(id) => <JoinForm id={id}/>
    :train(id) => <TrainForm id={id}/>
    :station(id) => <StationForm id={id}/>
    :door(id, side, round) => <DoorForm id={id} side={side} first_round={round}/>
    :alphabet(kind) => <AlphabetForm kind={kind}/>
    :replace(question, book) => <ReplaceForm question={question} book={book}/>
  }
}
