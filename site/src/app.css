.page { max-width: 92rem; margin: 0 auto; padding: 0 clamp(10px, 2vw, 28px) 3rem }

.masthead {
  display: flex; flex-wrap: wrap; align-items: center; gap: 4px 20px;
  padding: 14px 0 10px; border-bottom: 4px double var(--foreground);
}
h1 { font-size: clamp(1.6rem, 3vw, 2.2rem); font-weight: 800; letter-spacing: -.02em }
h1 em { color: var(--primary-text) }
.dateline { font: italic 1.1rem var(--font-heading) }
.issue-status { --gap: 6px }
.actions { display: flex; gap: 4px; margin-left: auto }

main { margin-top: 14px }
nav { display: flex; flex-wrap: wrap; align-items: center; justify-content: space-between; gap: 6px 20px; margin-top: 4px }
