// The fields for a new dog, which can be added on My dogs or in a session.
import ./frame { Field }

pub view NewDogFields() {
  <Field label="Dog's name" name="name" required autocomplete="off"/>
  <Field label="Breed (optional)" name="breed" autocomplete="off"/>
}
