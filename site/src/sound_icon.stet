import icons { Icon }
import ./sound { Character }

pub view SoundIcon(character: Character) {
  match character {
    :splashing => <Icon name={icons.droplets}/>
    :ticking => <Icon name={icons.clock}/>
    :humming => <Icon name={icons.audio_waveform}/>
    :crackling => <Icon name={icons.flame}/>
    :chiming => <Icon name={icons.bell}/>
    :chirping => <Icon name={icons.bird}/>
    :whooshing => <Icon name={icons.wind}/>
    :rumbling => <Icon name={icons.cog}/>
  }
}

// The icon on a dark disc, as it looks on the drawing.
pub view SoundChip(character: Character) {
  <span class="token {character.name}"><SoundIcon character={character}/></span>
}
