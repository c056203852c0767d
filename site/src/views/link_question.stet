import widgets/dialog
import ../state/mail

// `dialog.confirm` won't do, since it can take a link that's pasted into an open tab for Back.
pub view LinkQuestion() {
  tune = mail.waiting else return

  <dialog.AlertDialog aria-labelledby="link-question" on.close={mail.drop_link()}>
    <h2 id="link-question">"Replace the tune from your last link?"</h2>
    <p>"All links share one envelope, so your glue and your changes would go with it."</p>
    <div class="row">
      <button class="end" on.click={mail.drop_link()}>"Keep mine"</button>
      <button class="danger" on.click={mail.accept(tune)}>"Replace it"</button>
    </div>
  </dialog.AlertDialog>
}
