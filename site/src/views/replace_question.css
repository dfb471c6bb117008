.replace-question { inline-size: 27rem }
.stack { --gap: 0.7rem }
footer { display: flex; flex-wrap: wrap; gap: 0.5rem; justify-content: end; margin-block-start: 0.4rem }
