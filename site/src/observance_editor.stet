// The screens where staff post an observance, or edit one.
import drafts
import editing { Draft }
import messages { translate }
import router
import ../../src/observances { Observance }
import ./layout { Field, Heading, Office, SaveOrCancel }
import ./yearly_fields { Preview, YearlyFields, set_usual_choices }

view NewObservanceScreen() at "/observances/new" in Office {
  var draft = Draft<Observance>.blank().preset((edit new) => set_usual_choices(edit new.when))

  <Heading title={translate("Post an observance")}/>
  <div class="columns editor">
    <form
      class="card"
      edits={edit @draft}
      key={1}
      on.submit={
        id = await Server.observances.add(form)
        router.push("/observances/{id}")
      }
    >
      <drafts.Autosave name="observance"/>
      <ObservanceFields observance={edit @draft}/>
      <SaveOrCancel on.cancel={router.push("/observances")}/>
    </form>
    <Preview when={@draft.when.value()}/>
  </div>
}

view EditObservanceScreen(id: Text) at "/observances/{id}/edit" in Office {
  live saved = await Server.observances.one(id)
  var draft = Draft.of(@saved.observance)

  <Heading title={@saved.observance.name}/>
  <div class="columns editor">
    <form
      class="card"
      edits={edit @draft}
      key={id}
      on.submit={
        await Server.observances.update(id, form)
        router.push("/observances/{id}")
      }
    >
      <drafts.Autosave name="observance"/>
      <ObservanceFields observance={edit @draft}/>
      <SaveOrCancel on.cancel={router.push("/observances/{id}")}/>
    </form>
    <Preview when={@draft.when.value()}/>
  </div>
}

view ObservanceFields(edit observance: Draft<Observance>) {
  <Field label={translate("Observance")} value={edit @observance.name} required/>
  <YearlyFields when={edit @observance.when}/>
  <div>
    <label>{translate("About it")} <textarea value={edit @observance.about}></textarea></label>
  </div>
}
