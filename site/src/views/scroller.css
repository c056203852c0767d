#scroller {
  position: absolute;
  inset: 0;
  display: flex;
  padding: 0 var(--envelope-margin);
  overflow: auto hidden;
  scrollbar-color: #fff9 transparent;
}
