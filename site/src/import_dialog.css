/* It's held at the top, so that its first button stays still while the preview comes and goes. */
.importing { width: 38rem; max-height: 88dvh; margin-top: 6vh }

.file-name { overflow-wrap: anywhere }
