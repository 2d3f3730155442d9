// Gives a button its accessibility default action, once the page with this title has one with these words.
async function press(title, words) {
  for (;;) {
    const desktop = await new Promise(found => chrome.automation.getDesktop(found))
    const page = desktop.find({ role: "rootWebArea", attributes: { name: title } })
    const button = page?.findAll({ role: "button" }).find(it => it.name?.includes(words))
    if (button) return button.doDefault()
    await new Promise(later => setTimeout(later, 50))
  }
}
