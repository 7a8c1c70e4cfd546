// Sends the sign-in and sign-out forms, and reads the plan again whenever it changes.
const problem = document.getElementById("problem");

for (const form of document.forms) {
  form.addEventListener("submit", async (event) => {
    event.preventDefault();
    try {
      const body = new URLSearchParams(new FormData(form));
      const reply = await fetch(form.action, { method: "POST", body });
      if (reply.ok) location.reload();
      else problem.textContent = (await reply.json()).message;
    } catch {
      problem.textContent = "The server can't be reached.";
    }
  });
}

const retryMilliseconds = 3000;
const notLive = "This page has lost touch with the server, and may be out of date. Trying again…";

async function showLatestPlan() {
  const reply = await fetch(location.pathname, { cache: "no-store" });
  if (reply.status === 401) return location.reload(); // This shows the sign-in form.
  if (!reply.ok) throw new Error(`status ${reply.status}`);
  const latest = new DOMParser().parseFromString(await reply.text(), "text/html");
  document.querySelector("main").replaceWith(latest.querySelector("main"));
}

// Reads go one after another, so that a slow reply can't replace a newer one.
let isReading = false;
let hasNews = false;
let isListening = false;

// There's one retry at most, or each failed connection in an outage would add another for good.
let retry;

async function refresh() {
  hasNews = true;
  if (isReading) return;
  isReading = true;
  while (hasNews) {
    hasNews = false;
    clearTimeout(retry);
    try {
      await showLatestPlan();
      if (isListening) problem.textContent = "";
    } catch {
      problem.textContent = notLive;
      retry = setTimeout(refresh, retryMilliseconds);
    }
  }
  isReading = false;
}

function watch(address) {
  const events = new EventSource(address);
  events.addEventListener("changed", () => {
    isListening = true;
    refresh();
  });
  events.addEventListener("error", () => {
    // A browser doesn't connect again after a refusal, so this does it in every case.
    events.close();
    isListening = false;
    problem.textContent = notLive;
    setTimeout(() => {
      refresh();
      watch(address);
    }, retryMilliseconds);
  });
}

// Only a plan's page has a main element.
if (document.querySelector("main")) watch(`${location.pathname}/events`);
